// How a mason stands at a moment of the load.
import ../rules/brick { Hold }
import ../rules/relay { Relay }
import ./frame { Spot }

// `facing` goes from -1 for left to 1 for right. `hands` is measured from the feet.
pub data Pose { facing: F64, hands: Spot }

const ready = Spot { x: -40.0, y: -125.0 }
const at_pile = Spot { x: -46.0, y: -78.0 }
const at_chest = Spot { x: 22.0, y: -98.0 }
const swung_back = Spot { x: 8.0, y: -58.0 }
const released = Spot { x: 40.0, y: -125.0 }
const followed_through = Spot { x: 44.0, y: -160.0 }

// A throw's last upward swing takes this many ticks.
const swing_ticks = 5.0

pub fn pose_of(relay: Relay, mason: Int, time: F64) -> Pose {
  rest = if mason == 0 { at_pile } else { ready }
  hold = relay.holds.last_where(hold => hold.mason == mason)
    else return Pose { facing: -1.0, hands: rest }
  turn = F64(relay.scaffold.masons[mason].turn_ticks)
  turned = F64(hold.from) + turn

  if time < turned {
    share = (time - F64(hold.from)) / turn
    feet = Spot.of(relay.scaffold.masons[mason].feet)
    taken_at = hold.caught_at.map(point => Spot.of(point) - feet) else at_pile
    return Pose { facing: 2.0 * share - 1.0, hands: taken_at.toward(at_chest, eased(share)) }
  }

  is_laying = mason == relay.scaffold.throwers()
  if time < F64(hold.let_go) {
    return Pose { facing: 1.0, hands: working_hands(hold, is_laying, turned, time) }
  }

  share = min((time - F64(hold.let_go)) / turn, 1.0)
  from = if is_laying { released } else { followed_through }
  Pose { facing: 1.0 - 2.0 * share, hands: from.toward(rest, eased(share)) }
}

// A thrower sinks slowly and then swings up fast, and the bricklayer just reaches out.
fn working_hands(hold: Hold, is_laying: Bool, from: F64, time: F64) -> Spot {
  until = F64(hold.let_go)
  if is_laying {
    return at_chest.toward(released, eased((time - from) / (until - from)))
  }

  swing = until - swing_ticks
  if time < swing {
    return at_chest.toward(swung_back, eased((time - from) / (swing - from)))
  }

  swung_back.toward(released, (time - swing) / swing_ticks)
}

pub fn eased(share: F64) -> F64 { share * share * (3.0 - 2.0 * share) }
