// The one challenge that the page keeps, with the player's own plan and best on it.
import json { Json }
import ./mason { starting_aim }
import ./record { Design }
import ./scaffold { Plan }
import ./score { Score }

const starting_pace = 24

// Another tab may have opened a different one, so each call says which challenge it's about.
pub type Challenge { pub readonly design: Design? = none, plan: Plan? = none, best: Score? = none }
pub Challenge is Json

pub fn Challenge.new() -> Challenge { Challenge {} }

// A damaged plan or best takes nothing else with it.
pub fn read_challenge(text: Str) -> Challenge? {
  save = try json.parse_object(text)
  Challenge {
    design: json.try_decode<Design>(save.at("design").json()),
    plan: json.try_decode<Plan>(save.at("plan").json()),
    best: json.try_decode<Score>(save.at("best").json()),
  }
}

pub fn Challenge.open(edit self, design: Design) {
  claim @design == design
  claim if old @design == design {
    identical(self, old self)
  } else {
    @plan is none and @best is none
  }

  if @design != design { self = Challenge { design } }
}

pub fn Challenge.plan_for(self, design: Design) -> Plan {
  claim result.aims.size == design.layout.stands.size

  match @plan {
    some(plan) if @design == design and plan.aims.size == design.layout.stands.size => plan
    else => Plan { aims: List.filled(design.layout.stands.size, starting_aim), pace: starting_pace }
  }
}

pub fn Challenge.keep_plan(edit self, design: Design, plan: Plan) {
  claim @design == old @design and @best == old @best
  claim @plan == if @design == design { some(plan) } else { old @plan }

  if @design == design { @plan = plan }
}

pub fn Challenge.best_on(self, design: Design) -> Score? {
  if @design == design { @best } else { none }
}

pub fn Challenge.record(edit self, design: Design, score: Score) {
  claim @design == old @design and @plan == old @plan

  // A score counts only on the challenge where it was made, and never costs a star.
  claim @best == old @best or (@design == design and @best == score)
  claim every mortar_tick: Int {
    stars = @best?.stars_by(mortar_tick) else 0
    stars >= ((old @best)?.stars_by(mortar_tick) else 0)
      and (@design != design or stars >= score.stars_by(mortar_tick))
  }

  if @design != design or (@best is some(best) and not score.beats(best)) { return }
  @best = score
}
