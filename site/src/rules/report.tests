import ../fixtures/plans { plan_of, played, solution }
import ./job { Job }
import ./mason { Aim }
import ./scaffold { Pace, Plan }

// Wat throws too gently to last, and the pace is too fast for Osbert.
const muddle = plan_of([(60, 78), (72, 73), (69, 79)], 20)

test "a report only knows what had happened by its tick" {
  relay = played(Job.nave.scaffold(), muddle)
  var earlier = Relay(relay.scaffold, relay.plan)
  for tick in 0..relay.now by 97 {
    earlier.run_to(tick)
    expect Report.of(relay, tick) == Report.of(earlier, Int.max_value())
  }
}

test "a report knows of a lift, a catch and a drop from the very tick that each happens" {
  // Hob lifts the first brick at tick 1, Agnes takes it at 91, and it's lost at 167.
  relay = played(Job.porch.scaffold(), Job.porch.starting_plan())
  sizes = [0, 1, 90, 91, 166, 167].map(tick => {
    report = Report.of(relay, tick)
    (report.holds.size, report.passes.size, report.drops.size)
  })

  expect sizes == [(0, 0, 0), (1, 0, 0), (1, 0, 0), (2, 1, 0), (3, 1, 0), (3, 2, 1)]
}

test "the worst link has lost the most, and of equals it's the one that lost the earliest brick" {
  // Agnes loses every brick that she gets, and Hob loses them all from the tenth on.
  relay = played(Job.porch.scaffold(), plan_of([(70, 68), (60, 56)], 24))
  drops = Report.of(relay, relay.now).drops
  expect drops.map(drop => Int(drop.pass.thrower)) == List.filled(9, 1) + List.filled(11, 0)
  worst = [9, 17, 18, 19, 20].map(
    count => Report { holds: [], passes: [], drops: drops[..count] }.worst_link()
  )
  expect worst == [1, 1, 1, 0, 0]
}

test "a link's troubles add up to its drops, on any job" (job: Job, pace: Pace, aim: Aim) {
  var aims = copy solution(job).aims
  aims[1] = aim
  relay = played(job.scaffold(), Plan { aims, pace })
  report = Report.of(relay, relay.now)
  expect report.drops.size == relay.tally().dropped
  for thrower in 0..aims.size {
    expect report.troubles(thrower).sum(trouble => Int(trouble.count))
      == report.drops.count(drop => drop.pass.thrower == thrower)
  }
}

test "every drop is in one trouble, and the commonest comes first" {
  relay = played(Job.nave.scaffold(), muddle)
  report = Report.of(relay, relay.now)
  expect report.worst_link() == 1
    and report.troubles(0).is_empty()
    and report.troubles(2).is_empty()
  [first, second] = report.troubles(1) else panic("there should be two troubles")
  expect (first.cause, second.cause) == (:turning, :tired) and first.count >= second.count
  expect first.count + second.count == relay.tally().dropped
}

test "a clean load has no worst link" {
  relay = played(Job.nave.scaffold(), solution(:nave))
  expect Report.of(relay, relay.now).worst_link() is none
}
