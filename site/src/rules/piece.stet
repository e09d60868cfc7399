// The parts of a layout that can be dragged, and what a drag does to each.
import ./layout {
  HungBell, Layout, Step, Timber, max_offset, max_right, max_side, max_up, min_right, min_side,
}

// Each number is a place in the layout's `stands` or `timbers`. A timber's corner sets its size.
pub type Piece = mason(Int) | timber(Int) | corner(Int) | bell

// The layout with a piece moved by some centimeters, or as far as its limits allow.
pub fn Piece.moved(self, layout: Layout, right: Int, up: Int) -> Layout {
  match self {
    :mason(index) => {
      step = layout.stands[index].step
      layout.with_step(index, Step {
        right: (step.right + right).clamp(min_right, max_right),
        up: (step.up + up).clamp(0, max_up),
      })
    }
    :timber(index) => {
      timber = layout.timbers[index]
      layout.with_timber(index, Timber {
        ..timber,
        x: offset(timber.x + right),
        y: offset(timber.y + up),
      })
    }
    :corner(index) => {
      timber = layout.timbers[index]
      layout.with_timber(index, Timber {
        ..timber,
        width: side(timber.width + right),
        height: side(timber.height + up),
      })
    }
    :bell => layout.with_bell(layout.bell.map(bell => HungBell {
      ..bell,
      x: offset(bell.x + right),
      y: offset(bell.y + up),
    }))
  }
}

fn offset(length: Int) -> Int { length.clamp(0, max_offset) }

fn side(length: Int) -> Int { length.clamp(min_side, max_side) }
