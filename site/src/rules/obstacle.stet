// The things that can knock a brick out of the air.
import ./arc { Point, centimeter }

pub const brick_radius = 12 * centimeter

// The ticks that a bell takes to swing one way.
pub type SwingTicks = Int where 1 <= it <= 500

pub data Beam { low: Point, high: Point }

// A bell swings to `sway` on each side of `rest`. It starts a load `head_start` ticks into a swing.
pub data Bell { rest: Point, radius: Int, sway: Int, swing_ticks: SwingTicks, head_start: Int }

pub type Obstacle = beam(Beam) | bell(Bell)

// These two take centimeters.
pub fn bell(x: Int, y: Int, swing_ticks: SwingTicks = 50, head_start: Int = 0) -> Obstacle {
  rest = Point.from_cm(x, y)
  :bell(Bell { rest, radius: 32 * centimeter, sway: 80 * centimeter, swing_ticks, head_start })
}

pub fn beam(left: Int, bottom: Int, right: Int, top: Int) -> Obstacle {
  :beam(Beam { low: Point.from_cm(left, bottom), high: Point.from_cm(right, top) })
}

// Two parabolas, back to back, are close to a sine wave and keep the rules in whole numbers.
pub fn Bell.center(self, tick: Int) -> Point {
  phase = (tick + @head_start).floor_mod(2 * @swing_ticks)
  into_swing = phase % @swing_ticks
  offset = 4 * @sway * into_swing * (@swing_ticks - into_swing) / (@swing_ticks * @swing_ticks)
  Point { x: @rest.x + (if phase < @swing_ticks { offset } else { -offset }), y: @rest.y }
}

// The bell is back where it was after each two swings, which is what the player keeps time with.
pub proof fn the_bell_comes_back(bell: Bell, tick: Int, later: Int) {
  require later == tick + 2 * bell.swing_ticks
  claim bell.center(later) == bell.center(tick)
}

// Whether a brick whose middle is at (x, y) is within its own radius of an obstacle. To a beam the
// brick is a square, and to the bell it's a circle.
pub spec fn in_contact(obstacle: Obstacle, x: Int, y: Int, tick: Int) -> Bool {
  opaque
  match obstacle {
    :beam(beam) => {
      (across, up) = (max(beam.low.x - x, x - beam.high.x), max(beam.low.y - y, y - beam.high.y))
      max(across, up) <= brick_radius
    }
    :bell(bell) => {
      (across, up) = (x - bell.center(tick).x, y - bell.center(tick).y)
      across * across + up * up <= (bell.radius + brick_radius) * (bell.radius + brick_radius)
    }
  }
}

pub fn Obstacle.touches(self, brick: Point, tick: Int) -> Bool {
  claim result == in_contact(self, brick.x, brick.y, tick)

  match self {
    :beam(beam) => beam.low.x - brick_radius <= brick.x <= beam.high.x + brick_radius
      and beam.low.y - brick_radius <= brick.y <= beam.high.y + brick_radius
    :bell(bell) => {
      gap = bell.radius + brick_radius
      brick.distance_squared(bell.center(tick)) <= gap * gap
    }
  }
}
