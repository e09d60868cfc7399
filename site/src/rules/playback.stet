// A load as the player watches it. Its whole course is worked out at the start, so that it can be
// paused, skipped and wound back.
import ./relay { Relay }
import ./scaffold { Plan, Scaffold }

// The picture runs on for this long after a load ends, while the last brick falls to the ground.
const settling_ticks = 105

// `time` is in ticks, with a fraction for smooth drawing. `shown` is the load at that time, and
// `seen` is the latest tick that the player has got to.
pub type Playback {
  pub readonly outcome: Relay,
  pub readonly shown: Relay,
  pub readonly time: F64 = 0.0,
  pub readonly seen: Int = 0,
}

pub fn Playback.new(scaffold: Scaffold, plan: Plan) -> Playback {
  var outcome = Relay(scaffold, plan)
  outcome.run_to()
  Playback { outcome, shown: Relay(scaffold, plan) }
}

pub fn Playback.end(self) -> Int { @outcome.now + settling_ticks }

pub fn Playback.is_at_end(self) -> Bool { @time >= F64(@end()) }

pub fn Playback.is_all_seen(self) -> Bool { @seen >= @outcome.now }

pub fn Playback.seek(edit self, time: F64) {
  @time = time.clamp(0.0, F64(@end()))
  tick = @time.floor().to_int_clamped()
  if tick < @shown.now { @shown = Relay(@outcome.scaffold, @outcome.plan) }
  @shown.run_to(tick)
  @seen = max(@seen, @shown.now)
}
