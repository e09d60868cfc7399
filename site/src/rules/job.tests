import ../fixtures/plans { played, solution }
import ./flight { rehearse }
import ./score { Score }
import ./site { Site }
import ./throw { longest_flight }

fn stars_for(job: Job, plan: Plan) -> Int {
  Site.job(job).stars(Score.of(played(job.scaffold(), plan))) else panic("it has no mortar")
}

test "every job can be won with three stars" {
  job = each(Job.all)
  expect stars_for(job, solution(job)) == 3
}

test "no job is won by its starting plan, or by good throws at its starting pace" {
  job = each(Job.all)
  expect stars_for(job, job.starting_plan()) == 0
  expect stars_for(job, Plan { ..solution(job), pace: job.starting_pace }) < 3
}

test "the fastest pace jams every job" {
  job = each(Job.all)
  relay = played(job.scaffold(), Plan { ..solution(job), pace: 15 })
  expect relay.bricks.any(brick => brick is :dropped(drop) and drop.cause is :turning | :hands_full)
}

test "each bell comes back when its job's brief says" {
  job = each(Job.all)
  for obstacle in job.obstacles() {
    :bell(bell) = obstacle else continue
    expect job.brief().contains("every {(F64(bell.swing_ticks) / 25.0).to_fixed(1)} seconds")
  }
}

// "Fell short" and "Went over" mean what they say only for a catcher who's ahead of the thrower.
test "each catcher's ring is wholly to the right of their thrower's hands" {
  masons = each(Job.all).scaffold().masons
  for i in 1..masons.size {
    expect masons[i - 1].release_point().x < masons[i].grasp().center.x - masons[i].reach
  }
}

test "any throw on any job ends in good time" (job: Job, aim: Aim) {
  scaffold = job.scaffold()
  for thrower in 0..scaffold.throwers() {
    expect rehearse(scaffold.throw(thrower, aim)).age < longest_flight
  }
}
