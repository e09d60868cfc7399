// A load as the player watches it. Its whole course is worked out at the start, so that it can be
// paused, skipped and wound back.
import ./fall { has_landed, landing_tick }
import ./relay { Relay, played_out }
import ./scaffold { Plan, Scaffold }

// The picture runs on for this long after a load ends, while the last brick falls to the ground.
// That's enough for the five jobs, but a fall in the yard can take longer.
const settling_ticks = 105

// `time` is in ticks, with a fraction for smooth drawing. `shown` is the load at that time, and
// `seen` is the latest tick that the player has got to.
pub type Playback {
  pub readonly outcome: Relay,
  pub readonly shown: Relay,
  pub readonly time: F64 = 0.0,
  pub readonly seen: Int = 0,
  last_tick: Int,
}
  claim every method { @last_tick == old @last_tick }

pub fn Playback.new(scaffold: Scaffold, plan: Plan) -> Playback {
  claim identical(result.outcome, played_out(scaffold, plan))

  // The picture doesn't stop until the load is over, and every dropped brick has landed.
  claim result.end() >= result.outcome.now
  claim every brick in result.outcome.bricks {
    if brick is :dropped(drop) { has_landed(drop.pass.flight, result.end()) }
  }

  outcome = played_out(scaffold, plan)
  var last_tick = outcome.now + settling_ticks
  for brick in outcome.bricks {
    if brick is :dropped(drop) { last_tick = max(last_tick, landing_tick(drop.pass.flight)) }
  }

  Playback { outcome, shown: Relay(scaffold, plan), last_tick }
}

pub fn Playback.end(self) -> Int { @last_tick }

pub fn Playback.is_at_end(self) -> Bool { @time >= F64(@end()) }

pub fn Playback.is_all_seen(self) -> Bool { @seen >= @outcome.now }

pub fn Playback.seek(edit self, time: F64) {
  @time = time.clamp(0.0, F64(@end()))
  tick = @time.floor().to_int_clamped()
  if tick < @shown.now { @shown = Relay(@outcome.scaffold, @outcome.plan) }
  @shown.run_to(tick)
  @seen = max(@seen, @shown.now)
}
