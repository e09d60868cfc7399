// How well a finished load went.
import json { Json }
import ./mason { load_size }
import ./relay { Relay }

pub const bricks_for_a_star = 12

pub type Bricks = Int where 0 <= it <= load_size
pub data Score { laid: Bricks, ticks: Size }
pub Score is Json

pub fn Score.of(relay: Relay) -> Score {
  claim result.laid == relay.bricks.count(brick => brick is :laid) and result.ticks == relay.now

  Score { laid: relay.tally().laid, ticks: relay.now }
}

// The page counts stars through `Site.stars`, which knows when the mortar sets.
pub fn Score.stars_by(self, mortar_tick: Int) -> Int {
  if @laid < bricks_for_a_star { return 0 }
  if @laid < load_size { return 1 }
  if @ticks <= mortar_tick { 3 } else { 2 }
}

// More bricks beat fewer, and time only breaks a tie.
pub fn Score.beats(self, other: Score) -> Bool {
  @laid > other.laid or (@laid == other.laid and @ticks < other.ticks)
}
