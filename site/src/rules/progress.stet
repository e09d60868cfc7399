// What's kept between visits: the job in hand, and each job's latest plan and best score.
import json { Json }
import ./job { Job }
import ./scaffold { Plan }
import ./score { Score }

// Both maps go by the job's name.
pub data Progress {
  job: Job = :porch,
  plans: Map<Text, Plan> = Map(),
  bests: Map<Text, Score> = Map(),
}

pub Progress is Json

// A saved plan may have been edited by hand, or made for a different number of masons.
pub fn Progress.plan_for(self, job: Job) -> Plan {
  claim result.fits(job.scaffold())

  match @plans.get(job.name) {
    some(plan) if plan.fits(job.scaffold()) => plan
    else => job.starting_plan()
  }
}

pub fn Progress.keep_plan(edit self, job: Job, plan: Plan) { @plans[job.name] = plan }

pub fn Progress.best_on(self, job: Job) -> Score? { @bests.get(job.name) }

pub fn Progress.record(edit self, job: Job, score: Score) {
  claim @best_on(job) is some(best) and best.stars(job) >= score.stars(job)

  // No load ever costs the player a star, on this job or another.
  claim every other: Job {
    if (old self).best_on(other) is some(before) {
      @best_on(other) is some(after) and after.stars(other) >= before.stars(other)
    }
  }

  if @best_on(job) is some(best) and not score.beats(best) { return }
  @bests[job.name] = score
}
