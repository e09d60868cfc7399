// The twenty bricks, each of which is drawn once, wherever it is.
import ../game
import ../rules/brick { Hold }
import ../rules/mason { load_size }
import ./frame { Spot }
import ./placing { along, brick_height, brick_width, debris, pile_slot, wall_slot }
import ./pose { eased, pose_of }

pub view Pile() {
  for index in 0..game.tally.waiting { <Brick kind="waiting" spot={pile_slot(index)}/> }
}

pub view Wall(summit: Spot) {
  <g transform="translate({summit.pair()})">
    <path class="plumb-line" d="M65 0v{-8.0 * brick_height}h{3.0 * brick_width}V0"/>
    if game.tally.laid == load_size {
      <g transform="translate(116 {-8.0 * brick_height})">
        <path class="staff" d="M0 0v-100"/>
        <path class="pennant" d="M0-98q20-8 38 2t44 4l-22 14l20 14q-24 4-42-5t-38-1z"/>
      </g>
    }
    for pair in 0..(game.tally.laid + 1) / 5 {
      <rect
        class="quoins"
        x="65"
        y={-brick_height * F64(2 * pair + 2)}
        width={brick_width / 2.0}
        height={brick_height}
      />
    }
    for pair in 0..game.tally.laid / 5 {
      <rect
        class="quoins"
        x="150"
        y={-brick_height * F64(2 * pair + 2)}
        width={brick_width / 2.0}
        height={brick_height}
      />
    }
    for index in 0..game.tally.laid { <Brick kind="laid" spot={wall_slot(index)}/> }
  </g>
}

pub view LooseBricks() {
  for index, brick in game.relay.bricks key index {
    match brick {
      :held(hold) => <Brick kind="held" spot={in_hands(hold)}/>
      :airborne(pass) => {
        age = game.time - F64(pass.flight.throw.tick)
        <Brick kind="airborne" spot={along(pass.flight.throw.arc, age)} tilt={age * 5.0}/>
      }
      :dropped(drop) => {
        (spot, has_landed) = debris(drop, game.time)
        tilt = if has_landed { F64(index * 47 % 70 - 35) } else { game.time * 11.0 }
        <Brick kind="dropped" spot={spot} tilt={tilt}/>
      }
      :waiting | :laid => continue
    }
  }
}

// The bricklayer's brick slides from his hands to its place just before he lets go.
fn in_hands(hold: Hold) -> Spot {
  feet = Spot.of(game.scaffold.masons[hold.mason].feet)
  hands = pose_of(game.relay, hold.mason, game.time).hands
  if hold.mason < game.scaffold.throwers() { return feet + hands }

  share = (1.0 - (F64(hold.let_go) - game.time) / 14.0).clamp(0.0, 1.0)
  feet + hands.toward(wall_slot(game.tally.laid), eased(share))
}

view Brick(kind: Literal, spot: Spot, tilt: F64 = 0.0) {
  <rect
    class="brick {kind}"
    transform="translate({spot.pair()}) rotate({tilt.round()})"
    x={brick_width / -2.0}
    y={brick_height / -2.0}
    width={brick_width}
    height={brick_height}
    rx="2"
  />
}
