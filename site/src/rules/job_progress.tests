import json
import ../fixtures/saves { Part, junk, whole_save }

test "whatever is saved reads back the same" (
  job: Job,
  plans: List<(Job, Plan)>,
  scores: List<(Job, Score)>,
) {
  var progress = JobProgress()
  progress.keep_job(job)
  for (planned, plan) in plans { progress.keep_plan(planned, plan) }
  for (played, score) in scores { progress.keep_score(played, score) }
  expect read_job_progress(json.encode(progress)) == progress
}

test "any junk in place of any value loses that entry and no other" {
  part = each(Part.all)
  whole = read_job_progress(whole_save) else panic("the whole save wasn't read")
  kept = read_job_progress(whole_save.replace(part.text, each(junk))) else panic("it wasn't read")
  expect kept.job == if part.belongs_to == :job { :porch } else { :belfry }
  for job in Job.all {
    (loses_plan, loses_best) = (part.belongs_to == :plan, part.belongs_to == :best)
    expect kept.plan_for(job)
      == if loses_plan and job == :porch { job.starting_plan() } else { whole.plan_for(job) }
    expect kept.best_on(job) == if loses_best and job == :porch { none } else { whole.best_on(job) }
  }
}
