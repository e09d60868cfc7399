// Dragging the yard's masons, timbers and bell.
import page
import extra/sortable/dragging
import ../game
import ../rules/layout { Layout }
import ../rules/piece { Piece }
import ./frame { Frame, Spot, headroom }

// How things were when a piece was picked up. `from` is in pixels, and `scale` is in cm a pixel.
data Grab { piece: Piece, layout: Layout, frame: Frame, from: Spot, scale: F64 }

var grab: Grab? = none

live drag = dragging.drag<Grab>(
  on.lift: lift(value),
  on.follow: follow(),
  on.drop: @grab = none,
  on.cancel: put_back(),
)

// The picture holds still under a drag for as long as the layout fits, and is fitted afterward.
pub live frame = match @grab {
  some(grab) => grab.frame.stretched_over(game.scaffold)
  none => Frame.around(game.scaffold)
}

fn pick_up(piece: Piece, event: PointerEvent) {
  :yard(layout) = game.site else return
  box = page.rect("#stage") else return
  from = Spot { x: event.client_x, y: event.client_y }
  scale = @frame.scale_in(box.width, box.height)
  @drag.begin(Grab { piece, layout, frame: @frame, from, scale }, event.handle, on_handle: true)
}

fn lift(grab: Grab) {
  @grab = grab
  follow()
}

fn follow() {
  held = @grab else return
  if game.mode == :playing { return }
  by = (Spot { x: @drag.pointer.x, y: @drag.pointer.y } - held.from) * held.scale
  (right, up) = (by.x.round().to_int_clamped(), -by.y.round().to_int_clamped())
  game.change_layout(held.piece.moved(held.layout, right, up))
}

fn put_back() {
  if @grab.take() is some(held) { game.change_layout(held.layout) }
}

// A piece can be picked up by any part of it. These go under the arcs' knobs.
pub view Bodies(layout: Layout) {
  for i, post in layout.posts()[1..] key i {
    <rect
      class="piece"
      x={post.x - 40}
      y={F64(-post.y) - headroom}
      width="80"
      height={headroom}
      on.pointerdown={pick_up(:mason(i), event)}
    />
  }
  for i, timber in layout.timbers key i {
    <rect
      class="piece"
      x={timber.x}
      y={-timber.y - timber.height}
      width={timber.width}
      height={timber.height}
      on.pointerdown={pick_up(:timber(i), event)}
    />
  }
  if layout.bell is some(bell) {
    <circle class="piece" cx={bell.x} cy={-bell.y} r="40" on.pointerdown={pick_up(:bell, event)}/>
  }
}

// Each piece also has a grip, which is the same size in any picture, and goes over the knobs.
pub view Grips(layout: Layout) {
  for i, post in layout.posts()[1..] key i {
    step = layout.stands[i].step
    <Grip piece={:mason(i)} x={post.x} y={post.y} reading="{step.right} right · {step.up} up"/>
  }
  for i, timber in layout.timbers key i {
    <Grip piece={:timber(i)} x={timber.x} y={timber.y} reading="{timber.x} right · {timber.y} up"/>
    <Grip
      piece={:corner(i)}
      x={timber.x + timber.width}
      y={timber.y + timber.height}
      reading="{timber.width} × {timber.height}"
    />
  }
  if layout.bell is some(bell) {
    <Grip piece={:bell} x={bell.x} y={bell.y - 36} reading="{bell.x} right · {bell.y} up"/>
  }
}

table kind_of(piece: Piece) -> Literal {
  :mason(_)  => "for-mason"
  :timber(_) => "for-timber"
  :corner(_) => "for-corner"
  :bell      => "for-bell"
}

const four_arrows = "M-6 0H6M0-6V6M-4-2l-2 2l2 2M4-2l2 2l-2 2M-2-4l2-2l2 2M-2 4l2 2l2-2"
const two_arrows = "M-4.500 4.500l9-9M0-4.500h4.500V0M0 4.500h-4.500V0"

view Grip(piece: Piece, x: Int, y: Int, reading: Str) {
  live is_held = @grab?.piece == piece

  <g
    class="grip {kind_of(piece)}"
    class.held={@is_held}
    transform="translate({x} {-y})"
    on.pointerdown={pick_up(piece, event)}
  >
    <g class="aside">
      <svg x="-1em" y="-1em" width="2em" height="2em" viewBox="-14 -14 28 28">
        <circle class="target" r="14"/>
        <rect class="plate" x="-9" y="-9" width="18" height="18" rx="5"/>
        <path d={if piece is :corner(_) { two_arrows } else { four_arrows }}/>
      </svg>
    </g>
    if @is_held { <text class="tag" y="-1.8em">{reading}</text> }
  </g>
}
