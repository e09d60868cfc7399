import ../fixtures/plans { played }
import ./arc { centimeter, decimeter_per_second }
import ./cause { Cause }
import ./mason { Aim, Mason, Tiring, TurnTicks }
import ./scaffold { Pace }

// Each mason's hands are 2 m across from the last one's and 2.5 m above them.
fn stairs(turns: [TurnTicks], tiring: Tiring = 1) -> Scaffold {
  masons = List.filled_by(turns.size, i => Mason {
    name: "Mason {i}",
    feet: Point.from_cm(280 * i, 250 * i),
    reach: 50 * centimeter,
    top_speed: 32 * decimeter_per_second,
    turn_ticks: turns[i],
    tiring,
  })

  Scaffold { masons }
}

const good = Aim { angle: 68, strength: 75 }

fn fates(relay: Relay) -> List<Cause?> {
  relay.bricks.map(brick => if brick is :dropped(drop) { some(drop.cause) } else { none })
}

test "one brick's trip keeps to the masons' times" {
  var relay = Relay(stairs([20, 30]), Plan { aims: [good], pace: 40 })

  // It's lifted at tick 1. The turn takes 20 ticks, the wind-up 50, and the flight 28.
  relay.run_to(70)
  expect relay.tally() == Tally { waiting: 19, held: 1 } and relay.hands(0) == :full
  relay.step()
  expect relay.tally() == Tally { waiting: 19, airborne: 1 } and relay.hands(0) == :turning
  relay.run_to(91)
  expect relay.hands(0) == :free and relay.hands(1) == :free
  relay.run_to(99)
  expect relay.tally() == Tally { waiting: 19, held: 1 } and relay.hands(1) == :full

  // The last mason turns for 30 ticks, lays for 25, and turns back for 30.
  relay.run_to(154)
  expect relay.tally() == Tally { waiting: 19, laid: 1 }
  relay.run_to(183)
  expect relay.hands(1) == :turning
  relay.step()
  expect relay.hands(1) == :free

  relay.run_to(200)
  expect relay.tally().waiting == 19
  relay.step()
  expect relay.tally().waiting == 18
}

test "good throws at an easy pace lay all twenty" {
  expect played(stairs([20, 20, 20]), Plan { aims: [good, good], pace: 25 }).tally()
    == Tally { laid: 20 }
}

test "a mason who needs longer than the pace drops every other brick" {
  // The middle mason needs 2.6 s for each, of which 1.8 s is spent holding it.
  turning = played(stairs([10, 40, 10]), Plan { aims: [good, good], pace: 20 })
  expect fates(turning)
    == List.filled_by(20, i => if i % 2 == 1 { some(Cause.turning) } else { none })
  full = played(stairs([10, 50, 10]), Plan { aims: [good, good], pace: 16 })
  expect fates(full)
    == List.filled_by(20, i => if i % 2 == 1 { some(Cause.hands_full) } else { none })
}

test "a tiring arm delivers the first bricks and not the last" {
  // The arc's top sinks out of reach, from 2.47 m to under 2 m, at about 90% of the speed.
  causes = fates(played(stairs([20, 20], tiring: 10), Plan { aims: [good], pace: 30 }))
  expect causes[..8].all(cause => cause is none)
  expect causes[11..].all(cause => cause == :tired)
}

test "a mason doesn't tire from bricks that never reached them" {
  // The middle mason gets every other brick, so the last of theirs is their tenth.
  relay = played(stairs([10, 40, 10]), Plan { aims: [good, good], pace: 20 })
  expect relay.throws == [20, 10, 0]
  last = relay.passes.last_where(pass => pass.thrower == 1) else panic("nothing was thrown")
  expect last.brick == 18 and last.flight.throw.arc == relay.scaffold.masons[1].throw(good, 9)
}

// The aims are near a good one, so that most bricks get far enough to crowd the catchers.
type Nudge = Int where -4 <= it <= 4

test "in any load, a mason's bricks never overlap, and a jam is blamed on what the mason was doing" (
  turns: (TurnTicks, TurnTicks, TurnTicks),
  nudges: (Nudge, Nudge, Nudge),
  pace: Pace,
  tiring: Tiring,
) {
  set_time_limit(120s)
  aims = [
    Aim { angle: 68 + nudges.0, strength: 77 + nudges.1 },
    Aim { ..good, strength: 77 + nudges.2 },
  ]

  // These masons may turn far more slowly than any real one.
  scaffold = stairs([turns.0, turns.1, turns.2], tiring: tiring)
  relay = played(scaffold, Plan { aims, pace }, within: 10_000)

  for mason, turn in [turns.0, turns.1, turns.2] {
    holds = relay.holds.filter(hold => hold.mason == mason)
    for i in 1..holds.size { expect holds[i].from >= holds[i - 1].let_go + turn }
  }

  for pass in relay.passes {
    expect pass.flight.outcome == :caught or relay.bricks[pass.brick] is :dropped(_)
    chances =
      List.filled_by(pass.flight.age, i => i + 1).filter(age => pass.flight.throw.is_catchable(age))
    last_chance = pass.flight.throw.tick + (chances.last() else continue)
    hold = relay.holds.last_where(hold => hold.mason == pass.catcher() and hold.from <= last_chance)
      else panic("a free catcher let a good brick go by")

    expect last_chance < hold.free_at
    expect pass.flight.outcome
      == if hold.brick == pass.brick {
        :caught
      } else if last_chance < hold.let_go {
        :dropped(:hands_full)
      } else {
        :dropped(:turning)
      }
  }
}
