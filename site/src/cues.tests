import ./fixtures/plans { plan_of, solution }
import ./rules/job { Job }
import ./rules/scaffold { Plan }

fn all_heard(take relay: Relay, ticks_a_frame: Int) -> List<Cue> {
  var heard = List<Cue>()
  while not relay.is_over() {
    since = relay.now
    relay.run_to(since + ticks_a_frame)
    heard.append(cues(relay, since))
  }

  heard
}

test "each catch, drop and laid brick sounds once, at any frame rate" {
  ticks_a_frame = each(1, 7)
  clean = all_heard(Relay(Job.porch.scaffold(), solution(:porch)), ticks_a_frame)
  expect clean[..2] == [:taken(0), :taken(1)]
  expect clean.count(cue => cue == :laid) == 20 and clean.size == 80
  spoiled = all_heard(Relay(Job.porch.scaffold(), Job.porch.starting_plan()), ticks_a_frame)
  expect spoiled.count(cue => cue == :dropped) == 20 and spoiled.size == 60
}

test "the bell rings when it's hit, and a beam doesn't" {
  belfry = all_heard(Relay(Job.belfry.scaffold(), Plan { ..solution(:belfry), pace: 25 }), 7)
  expect belfry.count(cue => cue == :rang) == 3 and not belfry.has(:dropped)
  into_post = plan_of([(67, 76), (45, 66), (70, 83)], 30)
  transept = all_heard(Relay(Job.transept.scaffold(), into_post), 7)
  expect transept.count(cue => cue == :dropped) == 20 and not transept.has(:rang)
}

test "a brick that hits a beam sounds the same when it's put down to tiring" {
  // Four of these read "Hit a beam", and four "Thrower tired".
  sinking = plan_of([(67, 76), (67, 66), (70, 83)], 24)
  heard = all_heard(Relay(Job.transept.scaffold(), sinking), 7)
  expect heard.count(cue => cue == :dropped) == 8 and not heard.has(:rang)
}
