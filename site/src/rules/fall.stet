// How a dropped brick gets to the ground.
import ./arc { Arc, gravity }
import ./flight { Flight }

// The age at which a dropped brick bounces, whether that's what stopped it or it was already lost.
fn bounce_age(flight: Flight) -> Int? {
  spec throw = flight.throw

  // It's the first age since the throw that finds it touching something, unless it lands first.
  claim match result {
    some(age) => age >= flight.age
      and throw.is_blocked(age)
      and every before in 1..age { not throw.is_blocked(before) }
    none => any landed: Int {
      throw.arc.at(landed).y <= 0
        and landed >= flight.age
        and every age in 1..=landed { not throw.is_blocked(age) }
    }
  }

  var age: Int = flight.age
  while not flight.throw.is_blocked(age) {
    invariant age >= flight.age and every before in 1..age { not throw.is_blocked(before) }

    if flight.throw.arc.at(age).y <= 0 { return none }
    age += 1
  }

  age
}

// The arc that takes a dropped brick to the ground, and the age at which the brick starts on it.
// It bounces at most once, and then falls in front of everything.
pub fn fall_of(flight: Flight) -> (Arc, Int) {
  arc = flight.throw.arc
  age = bounce_age(flight) else return (arc, 0)
  (Arc { from: arc.at(age), across: -arc.across / 4, up: -arc.climb(age).abs() / 4 }, age)
}

// Whether a dropped brick has begun its last arc by a tick, and has come down through the ground.
pub spec fn has_landed(flight: Flight, tick: Int) -> Bool {
  (fall, start) = fall_of(flight)
  any age in 0..=tick - flight.throw.tick - start {
    fall.from.y + fall.up * age < gravity * age * age / 2
  }
}

pub fn landing_tick(flight: Flight) -> Int {
  claim has_landed(flight, result)

  (fall, start) = fall_of(flight)
  var age = 0
  while fall.at(age).y >= 0 { age += 1 }
  flight.throw.tick + start + age
}
