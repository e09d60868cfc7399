import ./arc { Arc, centimeter, decimeter_per_second, gravity }
import ./evidence { last_chance, slowest_in_reach }
import ./mason { Grasp }
import ./obstacle { Beam, Bell, Obstacle }
import ./throw { longest_flight }

// Speeds here are in tenths of a meter a second.
fn launched(across: Int, up: Int) -> Arc {
  from = Point { x: 0, y: 0 }
  Arc { from, across: across * decimeter_per_second, up: up * decimeter_per_second }
}

// The hands are 2 m across and 2.5 m up, and take 3.2 m/s. A throw of 2.8 m/s across and 7 m/s up
// peaks right in them, after 0.71 s.
fn toward_hands(arc: Arc, obstacles: List<Obstacle> = []) -> Throw {
  center = Point.from_cm(200, 250)
  grasp = Grasp { center, reach: 50 * centimeter, top_speed: 32 * decimeter_per_second }
  Throw { arc, tick: 0, grasp, obstacles }
}

const good = launched(28, 70)

// The catcher's hands are `busy` until the brick reaches the given age.
fn fly(throw: Throw, busy: Hands = :free, until: Int = longest_flight) -> Outcome {
  var flight = Flight(throw)
  while flight.outcome == :flying {
    flight.advance(if flight.age + 1 < until { busy } else { :free })
  }

  flight.outcome
}

test "a brick is caught as soon as it's both in reach and slow" {
  // It needs to be rising at under 1.55 m/s, which takes 0.556 s.
  flight = rehearse(toward_hands(good))
  expect flight.outcome == :caught and flight.age == 28
}

test "each kind of bad throw has its own cause" {
  expect fly(toward_hands(launched(10, 70))) == :dropped(:short)
  expect fly(toward_hands(launched(28, 55))) == :dropped(:low)
  expect fly(toward_hands(launched(80, 70))) == :dropped(:low)
  expect fly(toward_hands(launched(28, 85))) == :dropped(:over)
  expect fly(toward_hands(launched(40, 75))) == :dropped(:too_fast)
}

test "a tired arm is blamed only if one of its earlier throws was on target" {
  weak = toward_hands(launched(24, 60))
  expect fly(Throw { ..weak, earlier_arcs: [good] }) == :dropped(:tired)
  expect fly(Throw { ..weak, earlier_arcs: [launched(25, 61)] }) == :dropped(:low)
  expect fly(Throw { ..weak, earlier_arcs: [launched(28, 85), good, launched(25, 61)] })
    == :dropped(:tired)

  // Only the fresh throw rises as far as this beam.
  lintel = Obstacle.beam(Beam { low: Point.from_cm(100, 215), high: Point.from_cm(140, 250) })
  expect fly(Throw { ..weak, earlier_arcs: [good], obstacles: [lintel] }) == :dropped(:low)
}

test "a fast or stopped throw is put down to tiring only if no later one would be on target" {
  // This post is too low for a good throw or the fast one to touch.
  post = Obstacle.beam(Beam { low: Point.from_cm(90, 0), high: Point.from_cm(110, 110) })
  (arc, cause) = each((launched(40, 75), Cause.too_fast), (launched(28, 50), Cause.struck_beam))
  (throw, weak) = (toward_hands(arc, obstacles: [post]), launched(10, 40))
  expect fly(Throw { ..throw, earlier_arcs: [good], later_arcs: [weak] }) == :dropped(:tired)
  expect fly(Throw { ..throw, earlier_arcs: [good], later_arcs: [weak, good] }) == :dropped(cause)
  expect fly(Throw { ..throw, earlier_arcs: [weak], later_arcs: [weak] }) == :dropped(cause)
}

test "a busy catcher is blamed only for a brick that a free one would have caught" {
  expect fly(toward_hands(good), busy: :full) == :dropped(:hands_full)
  expect fly(toward_hands(good), busy: :turning) == :dropped(:turning)
  expect fly(toward_hands(launched(40, 75)), busy: :full) == :dropped(:too_fast)
  expect fly(toward_hands(launched(10, 70)), busy: :turning) == :dropped(:short)
}

test "a catcher who is free just in time takes the brick" {
  // The brick is too fast again after 0.872 s.
  expect fly(toward_hands(good), busy: :turning, until: 43) == :caught
  expect fly(toward_hands(good), busy: :turning, until: 44) == :dropped(:turning)
}

test "a beam stops a brick, unless the brick was already lost" {
  between = Obstacle.beam(Beam { low: Point.from_cm(90, 0), high: Point.from_cm(110, 200) })
  beyond = Obstacle.beam(Beam { low: Point.from_cm(300, 0), high: Point.from_cm(330, 900) })
  expect fly(toward_hands(good, obstacles: [between])) == :dropped(:struck_beam)
  expect fly(toward_hands(launched(28, 85), obstacles: [beyond])) == :dropped(:over)
}

test "a beam in the ring takes away the chances that come after it, and no others" {
  // The brick is catchable from the age 28. It's 1.68 m across at 30, and touches this beam at 31.
  post = Obstacle.beam(Beam { low: Point.from_cm(182, 0), high: Point.from_cm(200, 400) })
  throw = toward_hands(good, obstacles: [post])
  expect fly(throw, busy: :turning, until: 30) == :caught
  var flight = Flight(throw)
  while flight.outcome == :flying {
    flight.advance(if flight.age < 30 { :full } else { :free })
  }

  expect flight.outcome == :dropped(:hands_full) and flight.age == 31 and last_chance(flight) == 30
}

test "the bell stops a brick only while it's in the way" {
  // The brick is at 1 m across after 18 ticks, when the bell is at the left end of its swing.
  bell = Bell {
    rest: Point.from_cm(200, 187),
    radius: 20 * centimeter,
    sway: 100 * centimeter,
    swing_ticks: 50,
    head_start: 57,
  }

  expect bell.center(18) == Point.from_cm(100, 187) and bell.center(68) == Point.from_cm(300, 187)
  throw = toward_hands(good, obstacles: [:bell(bell)])
  expect fly(throw) == :dropped(:struck_bell)
  expect fly(Throw { ..throw, tick: 50 }) == :caught
}

test "a brick's least speed in reach is rounded up" {
  // This one crosses at 3.3 m/s, and is always rising or falling a little as well.
  expect slowest_in_reach(rehearse(toward_hands(launched(33, 70)))) == 34

  // This one has no climb at all at the age 35.
  level = Arc { ..launched(33, 70), up: 35 * gravity }
  expect slowest_in_reach(rehearse(toward_hands(level))) == 33
  expect slowest_in_reach(rehearse(toward_hands(launched(10, 70)))) is none
}
