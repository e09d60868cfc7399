import ./rules/job { Job }
import ./rules/layouts { Sketch, played_on, rough_aim }
import ./rules/mason { Aim }
import ./rules/scaffold { Pace, Plan }
import ./rules/solutions { plan_of, played, solution }

fn said(job: Job, plan: Plan) -> Text { advice(:job(job), played(job, plan)) }

test "the advice names the mason who is at fault" {
  expect said(:porch, plan_of([(84, 74), (70, 74)], 30))
    .starts_with("Hob threw 20 bricks short of Agnes.")
  expect said(:porch, plan_of([(70, 74), (60, 56)], 30))
    .starts_with("Agnes threw 20 bricks too low for Hugh.")
  expect said(:nave, Plan { ..solution(:nave), pace: 18 })
    .starts_with("Osbert was still turning back when 10 bricks came by.")
  expect said(:nave, plan_of([(60, 78), (72, 72), (69, 79)], 30)).starts_with("Wat tired, and ")
}

test "a clean load that's late is told who holds the pace back" {
  // Osbert turns twice at 0.64 s, and winds up for 1.08 s.
  expect said(:nave, Plan { ..solution(:nave), pace: 30 })
    == "The mortar set at 53 s, so allow less time between bricks. Osbert is the slowest, at 2.36 s a brick."
}

test "a brick that hit something is timed from its throw" {
  // At 4.67 m/s across, Agnes's brick needs 9 ticks for the 83 cm to within a radius of the post.
  relay = played(:transept, plan_of([(67, 76), (45, 66), (70, 83)], 30))
  drop = Report.of(relay, relay.now).drops[0]
  expect how_close(drop, :wat, relay.holds) == "It was stopped 0.18 s after the throw."
}

test "any load ends, and there's something to say about it and each of its drops" (
  job: Job,
  pace: Pace,
  changes: List<(u8, Aim)>,
) {
  set_time_limit(120s)
  var aims = copy solution(job).aims
  for (mason, aim) in changes { aims[Int(mason) % aims.size] = aim }
  relay = played(job, Plan { aims, pace })
  expect not advice(:job(job), relay).is_empty()
  for drop in Report.of(relay, relay.now).drops {
    evidence = how_close(drop, job.posts()[drop.pass.catcher()].worker, relay.holds)
    expect not evidence.contains("-")
      and not evidence.contains(" 0 cm")
      and not evidence.contains(" 0.00 s")
  }
}

test "there's something to say about any load on any layout, and each of its drops" (
  sketch: Sketch,
  pace: Pace,
  changes: List<(u8, Aim)>,
) {
  set_time_limit(120s)
  layout = sketch.layout()
  var aims = layout.stands.map(stand => rough_aim(stand.step))
  for (mason, aim) in changes { aims[Int(mason) % aims.size] = aim }
  relay = played_on(layout, Plan { aims, pace })
  expect not advice(:yard(layout), relay).is_empty()
  for drop in Report.of(relay, relay.now).drops {
    evidence = how_close(drop, layout.stands[drop.pass.thrower].worker, relay.holds)
    expect ["-", " 0 cm", " 0.00 s"].all(nonsense => not evidence.contains(nonsense))
  }
}
