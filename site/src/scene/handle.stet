// The knob at the top of an arc, which the player drags to aim.
import page
import ../game
import ./aiming { aim_at, top_of }
import ./frame { Frame, Spot }

// `offset` goes from the pointer to the knob, so that the knob doesn't jump when it's picked up.
data Grab { pointer: Int, offset: Spot }

pub view Handle(thrower: Int, frame: Frame) {
  var grab: Grab? = none
  live aim = game.plan.aims[thrower]
  live top = frame.keep_in(top_of(game.scaffold.masons[thrower].throw(@aim, 0)))

  fn pick_up(event: PointerEvent) {
    if event.button != 0 or @grab is not none { return }
    pointer = spot_of(event, frame) else return
    @grab = Grab { pointer: event.id, offset: @top - pointer }
  }

  fn drag(event: PointerEvent) {
    held = @grab else return
    pointer = spot_of(event, frame) else return
    if event.id != held.pointer { return }
    game.set_aim(
      thrower,
      aim_at(game.scaffold.masons[thrower], frame.keep_in(pointer + held.offset)),
    )
  }

  fn let_go(event: PointerEvent) {
    if @grab?.pointer == event.id { @grab = none }
  }

  <g
    class="handle worker-{game.posts[thrower].worker.name}"
    class.held={@grab is not none}
    transform="translate({@top.pair()})"
    on.pointerdown={pick_up(event)}
    on.pointermove={drag(event)}
    on.pointerup={let_go(event)}
    on.pointercancel={let_go(event)}
  >
    <circle class="target" r="30"/>
    <circle class="knob" r="12"/>
    if @grab is not none {
      <text class="tag" y="-1.7em">"{@aim.angle}° · {@aim.strength}%"</text>
    } else if game.is_untouched and thrower == 1 {
      <text class="tag hint" y="-1.5em">"Drag me"</text>
    }
  </g>
}

fn spot_of(event: PointerEvent, frame: Frame) -> Spot? {
  box = try page.rect("#stage")
  frame.spot_under(
    Spot { x: event.client_x - box.x, y: event.client_y - box.y },
    box.width,
    box.height,
  )
}
