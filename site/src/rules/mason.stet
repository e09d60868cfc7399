// A mason: where they stand, what they can catch, and how they throw and tire.
import json { Json }
import ./arc { Arc, Point, centimeter, decimeter_per_second }

pub const load_size = 20

pub const min_angle = 20
pub const max_angle = 85
pub const min_strength = 30
pub const max_strength = 100

// An angle is in degrees above level. A strength is a percentage of 10 m/s.
pub type Angle = Int where min_angle <= it <= max_angle
pub type Strength = Int where min_strength <= it <= max_strength
pub data Aim { angle: Angle, strength: Strength }
pub Aim is Json

pub const starting_aim = Aim { angle: 60, strength: 56 }

// The thousandths of a fresh arm's speed that each throw takes away.
pub type Tiring = Int where 1 <= it <= 10
pub type TurnTicks = Int where 1 <= it <= 100

// The circle that a mason can reach, and the fastest brick that they can take in it.
pub data Grasp { center: Point, reach: Size, top_speed: Size }

pub data Mason {
  name: Text,
  feet: Point,
  reach: Size,
  top_speed: Size,
  turn_ticks: TurnTicks,
  tiring: Tiring,
}

const hand_height = 125 * centimeter
const arm_length = 40 * centimeter

// Bricks arrive from the left and leave to the right, which is why a mason has to turn around.
pub fn Mason.grasp(self) -> Grasp {
  center = Point { x: @feet.x - arm_length, y: @feet.y + hand_height }
  Grasp { center, reach: @reach, top_speed: @top_speed }
}

pub fn Mason.release_point(self) -> Point {
  Point { x: @feet.x + arm_length, y: @feet.y + hand_height }
}

// The thousandths of a fresh arm's speed that are left after some throws.
pub fn Mason.vigor(self, throws: Int) -> Int { 1000 - @tiring * throws }

pub fn Mason.throw(self, aim: Aim, earlier_throws: Int) -> Arc {
  radians = F64(aim.angle).to_radians()
  speed = F64(aim.strength * decimeter_per_second)
  across = (speed * radians.cos()).round().to_int_clamped(1000, 1_000_000)
  up = (speed * radians.sin()).round().to_int_clamped(1000, 1_000_000)
  vigor = @vigor(earlier_throws)
  Arc { from: @release_point(), across: across * vigor / 1000, up: up * vigor / 1000 }
}

// Each throw of a load is weaker than the one before, both across and up.
pub proof fn throws_weaken(mason: Mason, aim: Aim, throws: Int) {
  require 0 <= throws < load_size
  claim 0 < mason.throw(aim, throws + 1).across < mason.throw(aim, throws).across
  claim 0 < mason.throw(aim, throws + 1).up < mason.throw(aim, throws).up
}

// A harder throw takes a longer swing: 0.1 s at the least, and 1.5 s at full strength.
pub fn Aim.wind_up_ticks(self) -> Int { @strength - 25 }
