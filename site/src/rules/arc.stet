// The path of a thrown brick. Lengths are whole micrometers, with y pointing up, and time is in
// whole ticks. So nothing is rounded in flight, and the same plan always gives the same load.

pub const ticks_per_second = 50
pub const centimeter = 10_000

// Speeds are in micrometers a tick. This one is 0.1 m/s.
pub const decimeter_per_second = 10 * centimeter / ticks_per_second

// This is 9.8 m/s², in micrometers a tick, each tick.
pub const gravity = 3920

pub data Point { x: Int, y: Int }

pub fn Point.from_cm(x: Int, y: Int) -> Point { Point { x: x * centimeter, y: y * centimeter } }

pub fn Point.distance_squared(self, other: Point) -> Int {
  (@x - other.x) * (@x - other.x) + (@y - other.y) * (@y - other.y)
}

// A brick leaves `from` with the speeds `across` and `up`. Its age is the ticks since then.
pub data Arc { from: Point, across: Int, up: Int }

pub fn Arc.at(self, age: Int) -> Point {
  Point { x: @from.x + @across * age, y: @from.y + @up * age - gravity / 2 * age * age }
}

// How fast the brick is rising, which is negative once it falls.
pub fn Arc.climb(self, age: Int) -> Int { @up - gravity * age }

pub fn Arc.speed_squared(self, age: Int) -> Int { @across * @across + @climb(age) * @climb(age) }

// The age at which the brick is highest.
pub fn Arc.peak_age(self) -> Int { (@up + gravity / 2).floor_div(gravity) }

pub proof fn the_top_is_the_quietest(arc: Arc, age: Int) {
  claim arc.at(arc.peak_age()).y >= arc.at(age).y
  claim arc.speed_squared(arc.peak_age()) <= arc.speed_squared(age)
}
