// Measurements of a flight that has ended, which show how close it came.
import ./arc { centimeter, decimeter_per_second }
import ./flight { Flight }
import ./throw { longest_flight }

fn ages_up_to(end: Size) -> List<Int> { List.filled_by(end, i => i + 1) }

fn root_rounded_up(square: Int, unit: Int) -> Int { (square - 1).isqrt() / unit + 1 }

// The brick's least speed while it was in reach, in tenths of a meter a second. It's rounded up, so
// that a brick that was too fast never reads as slow enough.
pub fn slowest_in_reach(flight: Flight) -> Int? {
  ages = ages_up_to(flight.age).filter(age => flight.throw.is_in_reach(age))
  squared = try ages.map(age => flight.throw.arc.speed_squared(age)).min()
  root_rounded_up(squared, decimeter_per_second)
}

// How far outside the catcher's reach a wide throw passed, in centimeters, rounded up.
pub fn missed_by_cm(flight: Flight) -> Int {
  (arc, grasp) = (flight.throw.arc, flight.throw.grasp)
  distances = ages_up_to(longest_flight).map(age => arc.at(age).distance_squared(grasp.center))
  root_rounded_up(distances.min() else panic("there are no ages"), centimeter)
    - grasp.reach / centimeter
}

// The last tick at which a free catcher could have taken the brick.
pub fn last_chance(flight: Flight) -> Int? {
  throw = flight.throw
  age = try ages_up_to(flight.age)
    .last_where(age => throw.is_catchable(age) and not throw.is_blocked(age))
  throw.tick + age
}

// The thousandths of its speed that the throw had lost to tiredness.
pub fn weakened_by(flight: Flight) -> Int {
  fresh = flight.throw.earlier_arcs.first() else panic("the arm was fresh")
  (fresh.up - flight.throw.arc.up) * 1000 / fresh.up
}
