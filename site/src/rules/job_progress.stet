// What's saved of the five jobs: the one in hand, and the latest plan and best score on each.
import json { Json }
import ./job { Job }
import ./scaffold { Plan }
import ./score { Score }

// Both maps go by the job's name.
pub type JobProgress {
  pub readonly job: Job = :porch,
  plans: Map<Text, Plan> = Map(),
  bests: Map<Text, Score> = Map(),
}
  // Nothing that's done here ever costs the player a star, on any job.
  claim every method { keeps_stars(old self, self) }

pub JobProgress is Json

spec fn keeps_stars(before: JobProgress, after: JobProgress) -> Bool {
  every job: Job {
    if before.best_on(job) is some(earned) {
      after.best_on(job) is some(kept) and earns_no_less(kept, earned)
    }
  }
}

// Whether one score has at least the stars of another, whenever the mortar sets.
spec fn earns_no_less(one: Score, other: Score) -> Bool {
  every mortar_tick: Int { one.stars_by(mortar_tick) >= other.stars_by(mortar_tick) }
}

pub fn JobProgress.new() -> JobProgress { JobProgress {} }

// A save that can't be read whole is read one plan and one score at a time, so that a value that's
// damaged, or is from a version with other limits, takes nothing else with it.
pub fn read_job_progress(text: Str) -> JobProgress? {
  if json.try_decode<JobProgress>(text) is some(whole) { return whole }

  save = try json.parse_object(text)
  JobProgress {
    job: json.try_decode<Job>(save.at("job").json()) else :porch,
    plans: readable_entries<Plan>(save.at("plans")),
    bests: readable_entries<Score>(save.at("bests")),
  }
}

fn readable_entries<T: Json + Owned>(object: json.Node) -> Map<Text, T> {
  var entries = Map<Text, T>()
  for member in object.as_object() else json.no_members {
    if json.try_decode<T>(member.value.json()) is some(value) { entries[member.name] = value }
  }

  entries
}

pub fn JobProgress.keep_job(edit self, job: Job) { @job = job }

// A saved plan may have been edited by hand, or made for a different number of masons.
pub fn JobProgress.plan_for(self, job: Job) -> Plan {
  claim result.fits(job.scaffold())

  match @plans.get(job.name) {
    some(plan) if plan.fits(job.scaffold()) => plan
    else => job.starting_plan()
  }
}

pub fn JobProgress.keep_plan(edit self, job: Job, plan: Plan) {
  claim @plans.get(job.name) == plan
  claim every other: Job {
    other == job or @plans.get(other.name) == (old @plans).get(other.name)
  }

  @plans[job.name] = plan
}

pub fn JobProgress.best_on(self, job: Job) -> Score? { @bests.get(job.name) }

pub fn JobProgress.keep_score(edit self, job: Job, score: Score) {
  claim @best_on(job) is some(best) and earns_no_less(best, score)

  // The best has the most bricks, in the least time, and is a score that was really made.
  claim @best_on(job) is some(best) and match (old self).best_on(job) {
    some(before) if (before.laid, score.ticks) >= (score.laid, before.ticks) => best == before
    else => best == score
  }

  claim every other: Job { other == job or @best_on(other) == (old self).best_on(other) }

  if @best_on(job) is some(best) and not score.beats(best) { return }
  @bests[job.name] = score
}
