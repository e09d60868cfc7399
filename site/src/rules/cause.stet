// Why a brick was dropped.
import ./throw {
  Throw, above_hands, catchable, has_worn_out, right_of_hands, was_on_target_earlier, within_reach,
}

// This proves more about when a drop is put down to tiring. Nothing calls it, but without an import
// its proofs would be no part of the program.
import ./tiring_label

pub type Hands = free | full | turning

// What the player has to mend, which also gives a cause its color.
pub type Fault = aim | tiring | timing | hazard

pub table Cause | label: Str      | fault: Fault {
  short         | "Fell short"    | :aim
  low           | "Too low"       | :aim
  over          | "Went over"     | :aim
  too_fast      | "Too fast"      | :aim
  tired         | "Thrower tired" | :tiring
  hands_full    | "Hands full"    | :timing
  turning       | "Still turning" | :timing
  struck_beam   | "Hit a beam"    | :hazard
  struck_bell   | "Hit the bell"  | :hazard
}

// What has to be true of a flight that ended at the age `end`, for it to be given each label.
// `missed_by` is what the catcher's hands were doing when they last let the brick go by.
pub spec fn explains(cause: Cause, throw: Throw, end: Int, missed_by: Hands?) -> Bool {
  was_catchable = any age in 1..=end { catchable(throw, age) }
  had_no_chance = missed_by is none and every age in 1..end { not catchable(throw, age) }
  was_in_reach = any age in 1..=end { within_reach(throw, age) }
  hit_a_beam = had_no_chance and throw.obstacle_at(end) is some(:beam(_))
  went_by_fast = was_in_reach and not was_catchable and not throw.is_blocked(end)
  went_wide = not was_in_reach and not throw.is_blocked(end)
  was_bad_aim = went_wide and not was_on_target_earlier(throw)
  went_over = any age in 1..=end { passes_hands(throw, age) and above_hands(throw, age) > 0 }
  went_under = any age in 1..=end { passes_hands(throw, age) and above_hands(throw, age) <= 0 }

  match cause {
    :hands_full => was_catchable and missed_by == :full
    :turning => was_catchable and missed_by == :turning
    :struck_beam => hit_a_beam and not has_worn_out(throw)
    :struck_bell => had_no_chance and throw.obstacle_at(end) is some(:bell(_))
    :too_fast => went_by_fast and not has_worn_out(throw)
    :tired => (went_wide and was_on_target_earlier(throw))
      or ((hit_a_beam or went_by_fast) and has_worn_out(throw))
    :over => was_bad_aim and went_over
    :low => was_bad_aim and (went_under or not rises_enough(throw))
    :short => was_bad_aim and rises_enough(throw) and not went_over and not went_under
  }
}

spec fn rises_enough(throw: Throw) -> Bool {
  above_hands(throw, throw.arc.peak_age()) >= -throw.grasp.reach
}

spec fn passes_hands(throw: Throw, age: Int) -> Bool {
  opaque
  right_of_hands(throw, age - 1) < 0 <= right_of_hands(throw, age)
}

// A good throw that a busy catcher let by is the catcher's drop, whatever the brick did next.
pub fn diagnose(throw: Throw, end: Int, missed_by: Hands?) -> Cause {
  proved require missed_by != :free
  proved require if missed_by is not none {
    any age in 1..=end { catchable(throw, age) }
  }

  proved require if missed_by is none {
    every age in 1..=end {
      not catchable(throw, age) or (age == end and throw.is_blocked(end))
    }
  }

  claim explains(result, throw, end, missed_by)

  if missed_by == :full { return :hands_full }
  if missed_by == :turning { return :turning }

  match throw.obstacle_at(end) {
    some(:beam(_)) => if throw.is_worn_out() { :tired } else { :struck_beam }
    some(:bell(_)) => :struck_bell
    none if came_in_reach(throw, end) => if throw.is_worn_out() { :tired } else { :too_fast }
    none => diagnose_miss(throw, end)
  }
}

fn came_in_reach(throw: Throw, end: Int) -> Bool {
  claim result == any age in 1..=end { within_reach(throw, age) }

  for age in 1..=end {
    if throw.is_in_reach(age) { return true }
  }

  false
}

fn diagnose_miss(throw: Throw, end: Int) -> Cause {
  if throw.would_arrive_fresher() { return :tired }

  (arc, hands) = (throw.arc, throw.grasp.center)
  if passing_age(throw, end) is some(age) {
    return if arc.at(age).y > hands.y { :over } else { :low }
  }

  if arc.at(arc.peak_age()).y < hands.y - throw.grasp.reach { :low } else { :short }
}

// The age at which the brick went from the left of the hands to their right, if it got that far.
fn passing_age(throw: Throw, end: Int) -> Int? {
  claim match result {
    some(age) => 1 <= age <= end and passes_hands(throw, age)
    none => every age in 1..=end { not passes_hands(throw, age) }
  }

  for age in 1..=end {
    if throw.arc.at(age - 1).x < throw.grasp.center.x <= throw.arc.at(age).x { return age }
  }

  none
}
