import ./fixtures/challenges { challenge_of }
import ./fixtures/layouts { Sketch, layout_of, rough_aim }
import ./fixtures/plans { plan_of, played, solution }
import ./rules/job { Job }
import ./rules/mason { Aim }
import ./rules/scaffold { Pace, Plan }

fn said(job: Job, plan: Plan) -> Text { advice(:job(job), played(job.scaffold(), plan)) }

test "the advice names the mason who is at fault" {
  expect said(:porch, plan_of([(84, 74), (70, 74)], 30))
    .starts_with("Hob threw 20 bricks short of Agnes.")
  expect said(:porch, plan_of([(70, 74), (60, 56)], 30))
    .starts_with("Agnes threw 20 bricks too low for Hugh.")
  expect said(:nave, Plan { ..solution(:nave), pace: 18 })
    .starts_with("Osbert was still turning back when 10 bricks came by.")
  expect said(:nave, plan_of([(60, 78), (72, 72), (69, 79)], 30)).starts_with("Wat tired, and ")
}

test "a clean load that's late is told who holds the pace back" {
  // Osbert turns twice at 0.64 s, and winds up for 1.08 s.
  expect said(:nave, Plan { ..solution(:nave), pace: 30 })
    == "The mortar set at 53 s, so allow less time between bricks. Osbert is the slowest, at 2.36 s a brick."
}

const less_time = "so allow less time between bricks."

const other_aims = "and a faster pace won't help. Change the aims: a softer throw has a shorter "
  + "wind-up, and a lower one arrives sooner."

test "a late load is told to change its aims if no faster pace lays twenty" {
  expect said(:porch, plan_of([(68, 73), (69, 77)], 19))
    == "The mortar set at 40 s, {other_aims} Agnes is the slowest, at 1.84 s a brick."
  expect said(:porch, plan_of([(68, 73), (67, 72)], 19))
    == "The mortar set at 40 s, {less_time} Agnes is the slowest, at 1.74 s a brick."
}

test "a faster pace counts, though those between drop bricks" {
  laid = [20, 21, 22, 23].map(
    pace => played(Job.belfry.scaffold(), Plan { ..solution(:belfry), pace }).tally().laid
  )
  expect laid[0] == 20 and laid[1..].all(count => count < 20)
  expect said(:belfry, Plan { ..solution(:belfry), pace: 24 }).contains(less_time)
}

test "a faster pace that takes just as long is no help, and nor is there one past the fastest" {
  layout = layout_of([(:hugh, 340, 350)])
  challenge = challenge_of(layout, plan_of([(72, 91)], 15))
  (pace, ticks, words) = each((17, 1781, less_time), (16, 1743, other_aims), (15, 1743, other_aims))
  relay = played(layout.scaffold(), plan_of([(72, 92)], pace))
  expect relay.now == ticks
  expect advice(:challenge(challenge), relay)
    == "The mortar set at 34.48 s, {words} Hob is the slowest, at 1.66 s a brick."
}

test "a steeper throw is advised only for a brick that's too fast even at its top" {
  expect said(:nave, plan_of([(60, 78), (72, 75), (78, 80)], 28))
    == "Osbert threw 13 bricks too fast for Hugh. Bring the top of the arc into the ring."
  expect said(:porch, plan_of([(58, 76), (67, 72)], 24))
    == "Hob threw 20 bricks too fast for Agnes. Throw more steeply, with the top of the arc near the ring."
}

test "a brick that hit something is timed from its throw" {
  // At 4.67 m/s across, Agnes's brick needs 9 ticks for the 83 cm to within a radius of the post.
  relay = played(Job.transept.scaffold(), plan_of([(67, 76), (45, 66), (70, 83)], 30))
  drop = Report.of(relay, relay.now).drops[0]
  expect how_close(drop, :wat, relay.holds) == "It was stopped 0.18 s after the throw."
}

test "any load ends, and there's something to say about it and each of its drops" (
  job: Job,
  pace: Pace,
  changes: List<(u8, Aim)>,
) {
  set_time_limit(120s)
  var aims = copy solution(job).aims
  for (mason, aim) in changes { aims[Int(mason) % aims.size] = aim }
  relay = played(job.scaffold(), Plan { aims, pace })
  expect not advice(:job(job), relay).is_empty()
  for drop in Report.of(relay, relay.now).drops {
    evidence = how_close(drop, job.posts()[drop.pass.catcher()].worker, relay.holds)
    expect not evidence.contains("-")
      and not evidence.contains(" 0 cm")
      and not evidence.contains(" 0.00 s")
  }
}

test "there's something to say about any load on any layout, and each of its drops" (
  sketch: Sketch,
  pace: Pace,
  changes: List<(u8, Aim)>,
) {
  set_time_limit(120s)
  layout = sketch.layout()
  var aims = layout.stands.map(stand => rough_aim(stand.step))
  for (mason, aim) in changes { aims[Int(mason) % aims.size] = aim }
  relay = played(layout.scaffold(), Plan { aims, pace })
  expect not advice(:yard(layout), relay).is_empty()
  for drop in Report.of(relay, relay.now).drops {
    evidence = how_close(drop, layout.stands[drop.pass.thrower].worker, relay.holds)
    expect ["-", " 0 cm", " 0.00 s"].all(nonsense => not evidence.contains(nonsense))
  }
}
