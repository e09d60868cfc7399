// What's saved of the one challenge that the page keeps: which it is, and the player's own plan and
// best on it.
import json { Json }
import ./challenge { Challenge, MortarSeconds }
import ./mason { starting_aim }
import ./record { Design, Record }
import ./scaffold { Plan }
import ./score { Score }

const starting_pace = 24

// Another tab may have opened a different one, so each call says which challenge it's about.
pub type ChallengeProgress {
  pub readonly design: Design? = none,
  mortar_seconds: MortarSeconds? = none,
  plan: Plan? = none,
  best: Score? = none,
}

pub ChallengeProgress is Json

pub fn ChallengeProgress.new() -> ChallengeProgress { ChallengeProgress {} }

// A damaged time, plan or best takes nothing else with it.
pub fn read_challenge_progress(text: Str) -> ChallengeProgress? {
  save = try json.parse_object(text)
  ChallengeProgress {
    design: json.try_decode<Design>(save.at("design").json()),
    mortar_seconds: json.try_decode<MortarSeconds>(save.at("mortar_seconds").json()),
    plan: json.try_decode<Plan>(save.at("plan").json()),
    best: json.try_decode<Score>(save.at("best").json()),
  }
}

fn ChallengeProgress.is_for(self, challenge: Challenge) -> Bool { @design == challenge.design() }

pub fn ChallengeProgress.open(edit self, challenge: Challenge) {
  claim @design == challenge.design() and @mortar_seconds == challenge.mortar_seconds
  claim if old @design == challenge.design() {
    identical(self, ChallengeProgress { ..old self, mortar_seconds: challenge.mortar_seconds })
  } else {
    @plan is none and @best is none
  }

  if not @is_for(challenge) { self = ChallengeProgress { design: challenge.design() } }
  @mortar_seconds = challenge.mortar_seconds
}

// `record` is the design's. Only damage can have made the time too early, and then it's lost.
pub fn ChallengeProgress.challenge(self, record: Record) -> Challenge {
  Challenge.of(record, @mortar_seconds) else Challenge(record)
}

// Whatever a browser kept before, it's left with the link's own challenge and time.
pub proof fn everyone_gets_the_same_time(before: ChallengeProgress, challenge: Challenge) {
  spec kept = opened(before, challenge)
  claim if Record.of(kept.design) returns replayed {
    replayed is some(record) and kept.challenge(record) == challenge
  }
}

spec fn opened(before: ChallengeProgress, challenge: Challenge) -> ChallengeProgress {
  var kept = before
  kept.open(challenge)
  kept
}

pub fn ChallengeProgress.plan_for(self, challenge: Challenge) -> Plan {
  claim result.aims.size == challenge.design().layout.stands.size

  match @plan {
    some(plan) if @is_for(challenge) and plan.aims.size == challenge.throwers() => plan
    else => starting_plan(challenge)
  }
}

fn starting_plan(challenge: Challenge) -> Plan {
  Plan { aims: List.filled(challenge.throwers(), starting_aim), pace: starting_pace }
}

pub fn ChallengeProgress.keep_plan(edit self, challenge: Challenge, plan: Plan) {
  claim @design == old @design and @best == old @best
  claim @plan == if @design == challenge.design() { some(plan) } else { old @plan }

  if @is_for(challenge) { @plan = plan }
}

// A tab may still show a plan that was lost from the save when another challenge was opened.
pub fn ChallengeProgress.restore_plan(edit self, challenge: Challenge, shown: Plan) {
  claim identical(self, ChallengeProgress { ..old self, plan: @plan })
  claim if @design == challenge.design() and old @plan is none { @plan == shown }

  // It never replaces one that the player has made since.
  claim if (old self).plan_for(challenge) != starting_plan(challenge) { @plan == old @plan }

  if @plan_for(challenge) == starting_plan(challenge) { @keep_plan(challenge, shown) }
}

pub fn ChallengeProgress.best_on(self, challenge: Challenge) -> Score? {
  if @is_for(challenge) { @best } else { none }
}

pub fn ChallengeProgress.keep_score(edit self, challenge: Challenge, score: Score) {
  claim @design == old @design and @plan == old @plan

  // A score counts only on the challenge where it was made, and never costs a star.
  claim @best == old @best or (@design == challenge.design() and @best == score)
  claim every mortar_tick: Int {
    stars = @best?.stars_by(mortar_tick) else 0
    stars >= ((old @best)?.stars_by(mortar_tick) else 0)
      and (@design != challenge.design() or stars >= score.stars_by(mortar_tick))
  }

  if not @is_for(challenge) or (@best is some(best) and not score.beats(best)) { return }
  @best = score
}
