const wat = Mason {
  name: "Wat",
  feet: Point.from_cm(100, 200),
  reach: 50 * centimeter,
  top_speed: 30 * decimeter_per_second,
  turn_ticks: 25,
  tiring: 5,
}

test "a throw follows the textbook's parabola" {
  // At 10 m/s and 30°, a brick goes 8.66 m across in a second, and 5 - 4.9 m up.
  thrown = wat.throw(Aim { angle: 30, strength: 100 }, 0)
  expect thrown.at(0) == Point.from_cm(140, 325)
  expect thrown.at(50).x / centimeter == 140 + 866
  expect thrown.at(50).y / centimeter == 325 + 10
  expect thrown.peak_age() == 26
}

test "ten throws cost Wat a twentieth of his speed" {
  expect wat.throw(Aim { angle: 30, strength: 100 }, 0).up == 100_000
  expect wat.throw(Aim { angle: 30, strength: 100 }, 10).up == 95_000
}

test "a fresh throw leaves at the angle and the speed that were asked for" (aim: Aim) {
  thrown = wat.throw(aim, 0)
  expect F64(thrown.up).atan2(F64(thrown.across)).to_degrees().is_near(F64(aim.angle), 0.01)
  expect (thrown.speed_squared(0).isqrt() - aim.strength * 2000).abs() <= 1
}
