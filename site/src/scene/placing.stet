// Where each brick is drawn: on the pile, in the air, in the wall or on the ground.
import ../rules/arc { Arc, gravity }
import ../rules/brick { Drop }
import ../rules/fall { fall_of }
import ./frame { Spot, cm }

pub const brick_width = 34.0
pub const brick_height = 17.0

// The pile is beside the first mason, and is used from the top.
pub fn pile_slot(index: Int) -> Spot {
  Spot { x: -148.0 + brick_width * F64(index % 3), y: -brick_height * (F64(index / 3) + 0.5) }
}

// The wall's courses have three bricks and two in turn. It's measured from the bricklayer's feet.
pub fn wall_slot(index: Int) -> Spot {
  (pair, place) = (index / 5, index % 5)
  (course, across) = if place < 3 {
    (2 * pair, F64(place))
  } else {
    (2 * pair + 1, F64(place) - 2.5)
  }

  Spot { x: 82.0 + brick_width * across, y: -brick_height * (F64(course) + 0.5) }
}

// The rules know where a brick is at each tick, and the picture fills in between.
pub fn along(arc: Arc, age: F64) -> Spot {
  whole = age.floor().to_int_clamped()
  Spot.of(arc.at(whole)).toward(Spot.of(arc.at(whole + 1)), age - age.floor())
}

// Where a dropped brick is at a time, and whether it has landed. Landed bricks are scattered a
// little, so that equal throws make a heap.
pub fn debris(drop: Drop, time: F64) -> (Spot, Bool) {
  throw = drop.pass.flight.throw
  (fall, start) = fall_of(drop.pass.flight)
  age = time - F64(throw.tick + start)
  if age < 0.0 { return (along(throw.arc, time - F64(throw.tick)), false) }

  (up, height, pull) = (cm(fall.up), cm(fall.from.y), cm(gravity))
  landing_age = (up + max(up * up + 2.0 * pull * height, 0.0).sqrt()) / pull
  if age < landing_age { return (along(fall, age), false) }

  scatter = Spot { x: F64(drop.pass.brick * 17 % 41 - 20), y: F64(drop.pass.brick * 7 % 13 - 8) }
  (Spot { x: along(fall, landing_age).x } + scatter, true)
}
