// How well a finished load went.
import json { Json }
import ./arc { ticks_per_second }
import ./job { Job }
import ./mason { load_size }
import ./relay { Relay }

pub const bricks_for_a_star = 12

pub type Bricks = Int where 0 <= it <= load_size
pub data Score { laid: Bricks, ticks: Size }
pub Score is Json

pub fn Score.of(relay: Relay) -> Score {
  claim result.laid == relay.bricks.count(brick => brick is :laid) and result.ticks == relay.now

  Score { laid: relay.tally().laid, ticks: relay.now }
}

pub fn Score.stars(self, job: Job) -> Int { @stars_by(job.mortar_seconds * ticks_per_second) }

pub fn Score.stars_by(self, mortar_tick: Int) -> Int {
  if @laid < bricks_for_a_star { return 0 }
  if @laid < load_size { return 1 }
  if @ticks <= mortar_tick { 3 } else { 2 }
}

// More bricks beat fewer, and time only breaks a tie.
pub fn Score.beats(self, other: Score) -> Bool {
  @laid > other.laid or (@laid == other.laid and @ticks < other.ticks)
}

pub proof fn a_new_best_never_costs_a_star(new: Score, best: Score, job: Job) {
  claim if new.beats(best) { new.stars(job) >= best.stars(job) }
  claim if new.stars(job) > best.stars(job) { new.beats(best) }
}
