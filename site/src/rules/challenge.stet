// What a challenge asks: to lay twenty on a record's layout before the mortar sets.
//
// It's made in layers. A Design is a layout with a plan for it. A Record is a design that has been
// played and has laid twenty, with the time that it took. A Challenge is a record with any time
// that its maker chose for the mortar. The friend's own plan and best are no part of it, and are
// saved in a ChallengeProgress.
import ./arc { ticks_per_second }
import ./record { Design, Record }

pub const min_mortar_seconds = 30
pub const max_mortar_seconds = 120

pub type MortarSeconds = Int where min_mortar_seconds <= it <= max_mortar_seconds

// If the maker chose no time, the mortar sets at the record's.
pub type Challenge { pub readonly record: Record, pub readonly mortar_seconds: MortarSeconds? }
  claim @record.ticks <= @mortar_tick()

pub fn Challenge.new(record: Record) -> Challenge { Challenge { record, mortar_seconds: none } }

// The maker's plan is all that shows that a challenge can be won, so it has to be in time itself.
pub fn Challenge.of(record: Record, mortar_seconds: MortarSeconds?) -> Challenge? {
  claim (result is none) == (mortar_seconds is some(seconds) and seconds * 50 < record.ticks)
  claim if result is some(challenge) {
    challenge.record == record and challenge.mortar_seconds == mortar_seconds
  }

  if mortar_seconds is some(seconds) and seconds < earliest_seconds(record) { return none }
  Challenge { record, mortar_seconds }
}

// This is what tells challenges apart. The same design with another time is the same challenge.
pub fn Challenge.design(self) -> read Design { @record.design }

pub fn Challenge.throwers(self) -> Size { @design().layout.stands.size }

pub fn earliest_seconds(record: Record) -> Int { Int(record.ticks).ceil_div(ticks_per_second) }

pub fn Challenge.mortar_tick(self) -> Int {
  seconds = @mortar_seconds else return @record.ticks
  seconds * ticks_per_second
}
