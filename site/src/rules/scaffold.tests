import ./job { Job }

test "a tired throw knows the throws before it, and those after it through a twentieth" {
  // Wat loses 0.6% a throw. At 10 m/s and 30°, a fresh arm sends a brick up at 5 m/s.
  (scaffold, aim) = (Job.nave.scaffold(), Aim { angle: 30, strength: 100 })
  tired = scaffold.throw(1, aim, earlier_throws: 10)
  expect tired.arc.up == 94_000
  expect tired.earlier_arcs.map(arc => arc.up) == List.filled_by(10, i => 100_000 - 600 * i)
  expect tired.earlier_arcs[0] == scaffold.throw(1, aim).arc
  expect tired.later_arcs.map(arc => arc.up) == List.filled_by(9, i => 93_400 - 600 * i)
}
