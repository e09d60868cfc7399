import ./job { Job }

test "a tired throw remembers how a fresh arm would have thrown it" {
  // Wat loses 0.6% a throw. At 10 m/s and 30°, a fresh arm sends a brick up at 5 m/s.
  (scaffold, aim) = (Job.nave.scaffold(), Aim { angle: 30, strength: 100 })
  tired = scaffold.throw(1, aim, earlier_throws: 10)
  expect tired.arc.up == 94_000 and tired.fresh_arc.up == 100_000
  expect tired.fresh_arc == scaffold.throw(1, aim).arc
}
