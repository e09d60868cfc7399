// What has to happen in each tick of a load. `Relay.step` is proved to do just this. None of it is
// ever run, and it's kept apart from the code that it judges.
import ./arc { ticks_per_second }
import ./brick { Brick, Hold, Pass }
import ./cause { Hands }
import ./flight { Flight }
import ./relay { Relay, laying_ticks }
import ./scaffold { is_thrown_by }
import ./throw { catchable }

pub spec fn is_free(relay: Relay, mason: Int, tick: Int) -> Bool {
  0 <= mason < relay.turning_until.size
    and relay.turning_until[mason] <= tick
    and every brick in relay.bricks { not brick.is_held_by(mason) }
}

pub spec fn hands_at(relay: Relay, mason: Int, tick: Int) -> Hands {
  if any brick in relay.bricks { brick.is_held_by(mason) } { return :full }
  if is_free(relay, mason, tick) { :free } else { :turning }
}

// All that's asked of one brick, over a tick.
pub spec fn brick_obeys(before: Relay, after: Relay, index: Int) -> Bool {
  (from, to) = (before.bricks[index], after.bricks[index])
  may_move(before, after.now, from, to)
    and is_taken_if_due(from, before, after)
    and is_blamed_truly(from, to, before, after)
}

// All that's asked of one mason, over a tick. Letting go starts a whole turn back, and nothing else
// starts one, cuts one short or tires the arm. Lifting a brick puts off the next by the pace.
pub spec fn mason_obeys(before: Relay, after: Relay, mason: Int) -> Bool {
  (tick, turn) = (after.now, before.scaffold.masons[mason].turn_ticks)
  change = (hands_at(before, mason, tick), hands_at(after, mason, tick))
  keeps_turns = if change == (:full, :turning) {
    after.turning_until[mason] == tick + turn
  } else {
    after.turning_until[mason] == before.turning_until[mason]
      and after.throws[mason] == before.throws[mason]
  }

  keeps_pace = if change == (:free, :full) {
    10 * (after.next_lift - tick) == before.plan.pace * ticks_per_second
  } else {
    after.next_lift == before.next_lift
  }

  keeps_turns and (mason > 0 or keeps_pace)
}

// The only ways in which a brick may move during the tick `tick`, from how things stood before.
spec fn may_move(before: Relay, tick: Int, from: Brick, to: Brick) -> Bool {
  match (from, to) {
    (:waiting, :held(hold)) =>
      hold.mason == 0 and tick >= before.next_lift and is_taken_up(before, tick, hold)
    (:held(hold), :held(later)) => tick < hold.let_go and identical(later, hold)
    (:held(hold), :airborne(pass)) => tick >= hold.let_go and is_thrown(before, tick, hold, pass)
    (:held(hold), :laid) => tick >= hold.let_go and hold.mason == before.scaffold.masons.size - 1
    (:airborne(pass), :held(hold)) =>
      hold.mason == pass.thrower + 1 and has_chance(pass) and is_taken_up(before, tick, hold)
    (:airborne(pass), :airborne(later)) => flies_on(pass, later)
    (:airborne(pass), :dropped(drop)) => flies_on(pass, drop.pass)
    (:airborne(_), _) => false
    else => identical(from, to)
  }
}

// Only a free mason takes a brick, and keeps it for a turn and then a wind-up or the laying.
spec fn is_taken_up(before: Relay, tick: Int, hold: Hold) -> Bool {
  is_free(before, hold.mason, tick) and {
    turn = before.scaffold.masons[hold.mason].turn_ticks
    work = before.plan.aims.get(hold.mason).map(aim => aim.wind_up_ticks()) else laying_ticks
    (hold.from, hold.let_go, hold.free_at) == (tick, tick + turn + work, tick + turn + work + turn)
  }
}

// Whether a brick has got far enough up the chain that this mason must have thrown it.
pub spec fn has_left(brick: Brick, mason: Int) -> Bool {
  match brick {
    :waiting => false
    :held(hold) => hold.mason > mason
    :airborne(pass) => pass.thrower >= mason
    :dropped(drop) => drop.pass.thrower >= mason
    :laid => true
  }
}

// A brick leaves as the player aimed it, weakened by its thrower's own earlier throws.
spec fn is_thrown(before: Relay, tick: Int, hold: Hold, pass: Pass) -> Bool {
  (mason, throw) = (hold.mason, pass.flight.throw)
  pass.thrower == mason
    and mason < before.scaffold.masons.size - 1
    and (throw.tick, pass.flight.age) == (tick, 0)
    and is_thrown_by(throw, before.scaffold, mason, before.plan.aims[mason], before.throws[mason])
}

// A brick never hangs in the air, skips ahead or changes course.
spec fn flies_on(pass: Pass, later: Pass) -> Bool {
  (later.brick, later.thrower) == (pass.brick, pass.thrower)
    and identical(later.flight.throw, pass.flight.throw)
    and later.flight.age == pass.flight.age + 1
}

// Whether the coming tick has the brick in reach and slow, with nothing in its way.
spec fn has_chance(pass: Pass) -> Bool {
  opaque
  (throw, age) = (pass.flight.throw, pass.flight.age + 1)
  catchable(throw, age) and not throw.is_blocked(age)
}

// A good brick that goes by is blamed on what the catcher's hands were doing, as the tick began or
// as it ended. At any other time, the blame stays as it was.
spec fn is_blamed_truly(from: Brick, to: Brick, before: Relay, after: Relay) -> Bool {
  :airborne(pass) = from else return true
  flight = flight_of(to) else return true
  if not has_chance(pass) { return flight.missed_by == pass.flight.missed_by }
  flight.missed_by == hands_at(before, pass.thrower + 1, after.now)
    or flight.missed_by == hands_at(after, pass.thrower + 1, after.now)
}

spec fn flight_of(brick: Brick) -> Flight? {
  match brick {
    :airborne(pass) => pass.flight
    :dropped(drop) => drop.pass.flight
    else => none
  }
}

// A free mason never leaves a good brick, or one that's due off the pile, unless it's to take
// another in the same tick.
spec fn is_taken_if_due(brick: Brick, before: Relay, after: Relay) -> Bool {
  mason = match brick {
    :waiting if after.now >= before.next_lift => 0
    :airborne(pass) if has_chance(pass) => pass.thrower + 1
    else => return true
  }

  if is_free(before, mason, after.now) { hands_at(after, mason, after.now) == :full }
}
