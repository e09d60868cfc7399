// Whether a load would have gone better at a faster pace.
import ./mason { load_size }
import ./relay { Relay, played_out }
import ./scaffold { Pace, Plan, min_pace }
import ./score { Score }

fn score_at(load: Relay, pace: Pace) -> Score {
  Score.of(played_out(load.scaffold, Plan { aims: load.plan.aims, pace }))
}

// Each pace has to be played, since one may clear the bell though a slower one doesn't.
pub fn faster_pace_helps(load: Relay) -> Bool {
  claim result == any pace: Pace {
    pace < load.plan.pace
      and score_at(load, pace).laid == 20
      and score_at(load, pace).ticks < load.now
  }

  for pace in reverse min_pace..load.plan.pace {
    score = score_at(load, pace)
    if score.laid == load_size and score.ticks < load.now { return true }
  }

  false
}
