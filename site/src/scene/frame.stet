// Where things go in the picture. It's drawn in centimeters, with y pointing down as in any SVG.
import ../rules/arc { Point, centimeter }
import ../rules/obstacle { Obstacle }
import ../rules/scaffold { Scaffold }

pub data Spot { x: F64 = 0.0, y: F64 = 0.0 }
pub Spot is vector

pub fn cm(length: Int) -> F64 { F64(length) / F64(centimeter) }

pub fn Spot.of(point: Point) -> Spot { Spot { x: cm(point.x), y: 0.0 - cm(point.y) } }

pub fn Spot.toward(self, other: Spot, share: F64) -> Spot {
  self + (other - self) * share.clamp(0.0, 1.0)
}

pub fn Spot.pair(self) -> Text { "{@x.round_to(1)} {@y.round_to(1)}" }

// The part of the world that has to be in view. A wider or taller picture shows more around it.
pub data Frame { left: F64, top: F64, width: F64, height: F64 }

const ground_depth = 45.0

// From a mason's feet to just above their head.
pub const headroom = 170.0

// A low, wide layout gets more sky, so that the frame's height always gives the picture's scale.
const widest_shape = 1.4

// To the left of Hob are the pile and the broken crane.
const left_edge = -270.0

// Right of the summit and above it, this takes in the flag on the finished wall.
const wall_margin = Spot { x: 230.0, y: -270.0 }

// Labels grow with the picture, so on a layout that's wider than any job's, the last mason's need
// more room than the wall does. The frame goes at least this many times as far right as the summit.
const label_stretch = 1.16

// This leaves room for a timber's grips, which lie outside it.
const obstacle_margin = 100.0

// Right of the summit and above it, this takes in only the last mason.
const mason_margin = Spot { x: 100.0, y: -headroom }

// Where the last mason stands.
pub fn summit_of(scaffold: Scaffold) -> Spot { Spot.of(scaffold.masons[scaffold.throwers()].feet) }

pub fn Frame.around(scaffold: Scaffold) -> Frame {
  summit = summit_of(scaffold)
  past_wall = (summit + wall_margin).reaching(Spot { x: summit.x * label_stretch })
  corner = past_wall.reaching_obstacles(scaffold, obstacle_margin)
  width = corner.x - left_edge
  top = min(corner.y, ground_depth - width / widest_shape)

  // The drops are counted under each catcher, so the ground is deeper under one who stands low.
  // Like the labels, that room grows with the picture.
  bottom = max(ground_depth, Spot.of(scaffold.masons[1].feet).y + (ground_depth - top) / 7.5)
  Frame {
    left: left_edge,
    top: top.round(),
    width: width.round(),
    height: bottom.round() - top.round(),
  }
}

// The least that this frame has to grow, up and to the right, to keep a scaffold in view. Its
// margins are smaller than a fitted frame's, so that the picture holds still for most of a drag.
pub fn Frame.stretched_over(self, scaffold: Scaffold) -> Frame {
  past_masons = Spot { x: @left + @width, y: @top }.reaching(summit_of(scaffold) + mason_margin)
  corner = past_masons.reaching_obstacles(scaffold, 0.0)
  Frame { ..self, top: corner.y, width: corner.x - @left, height: @top + @height - corner.y }
}

// A frame's top right corner, moved up and to the right just far enough to take in a spot.
fn Spot.reaching(self, spot: Spot) -> Spot { Spot { x: max(@x, spot.x), y: min(@y, spot.y) } }

// Likewise, to take in each timber and the bell with a margin.
fn Spot.reaching_obstacles(self, scaffold: Scaffold, margin: F64) -> Spot {
  var corner = self
  for (from, to) in scaffold.obstacles.map(corners) {
    corner = corner.reaching(Spot { x: to.x + margin, y: from.y - margin })
  }

  corner
}

// The top left and bottom right of a timber, or of the bell's whole sweep.
fn corners(obstacle: Obstacle) -> (Spot, Spot) {
  match obstacle {
    :beam(beam) => (
      Spot.of(Point { x: beam.low.x, y: beam.high.y }),
      Spot.of(Point { x: beam.high.x, y: beam.low.y }),
    )
    :bell(bell) => {
      half = Spot { x: cm(bell.sway + bell.radius), y: cm(bell.radius) }
      (Spot.of(bell.rest) - half, Spot.of(bell.rest) + half)
    }
  }
}

// Whether the top left of the picture is only sky, so that a card can lie on it.
pub fn has_empty_corner(scaffold: Scaffold) -> Bool {
  frame = Frame.around(scaffold)
  heads = scaffold.masons.map(mason => Spot.of(mason.feet) - Spot { y: headroom })
  (heads + scaffold.obstacles.map(obstacle => corners(obstacle).0)).all(spot => {
    spot.x > frame.left + 0.45 * frame.width or spot.y > frame.top + 0.4 * frame.height
  })
}

pub fn Frame.view_box(self) -> Text { "{@left} {@top} {@width} {@height}" }

// About one pixel on a laptop, so that labels and handles are the same size on every job.
pub fn Frame.pixel(self) -> F64 { (@height / 520.0).round_to(2) }

// The nearest spot that's comfortably in view.
pub fn Frame.keep_in(self, spot: Spot) -> Spot {
  margin = 14.0 * @pixel()
  Spot {
    x: spot.x.clamp(@left + margin, @left + @width - margin),
    y: spot.y.clamp(@top + margin, @top + @height - margin),
  }
}

// The centimeters to a pixel, in a picture of the given size.
pub fn Frame.scale_in(self, width: F64, height: F64) -> F64 {
  max(@width / width, @height / height)
}

// The spot under a place in a picture of the given size, all in pixels. The frame is as large as
// fits there, centered from side to side, and at the bottom.
pub fn Frame.spot_under(self, place: Spot, width: F64, height: F64) -> Spot {
  scale = @scale_in(width, height)
  Spot {
    x: @left + @width / 2.0 + (place.x - width / 2.0) * scale,
    y: @top + @height + (place.y - height) * scale,
  }
}
