// The things that can knock a brick out of the air.
import ./arc { Point, centimeter }

pub const brick_radius = 12 * centimeter

// The ticks that a bell takes to swing one way.
pub type SwingTicks = Int where 1 <= it <= 500

pub data Beam { low: Point, high: Point }

// A bell swings to `sway` on each side of `rest`. It starts a load `head_start` ticks into a swing.
pub data Bell { rest: Point, radius: Int, sway: Int, swing_ticks: SwingTicks, head_start: Int }

pub type Obstacle = beam(Beam) | bell(Bell)

// Two parabolas, back to back, are close to a sine wave and keep the rules in whole numbers.
pub fn Bell.center(self, tick: Int) -> Point {
  phase = (tick + @head_start).floor_mod(2 * @swing_ticks)
  into_swing = phase % @swing_ticks
  offset = 4 * @sway * into_swing * (@swing_ticks - into_swing) / (@swing_ticks * @swing_ticks)
  Point { x: @rest.x + (if phase < @swing_ticks { offset } else { -offset }), y: @rest.y }
}

pub fn Obstacle.touches(self, brick: Point, tick: Int) -> Bool {
  match self {
    :beam(beam) => beam.low.x - brick_radius <= brick.x <= beam.high.x + brick_radius
      and beam.low.y - brick_radius <= brick.y <= beam.high.y + brick_radius
    :bell(bell) => {
      gap = bell.radius + brick_radius
      brick.distance_squared(bell.center(tick)) <= gap * gap
    }
  }
}
