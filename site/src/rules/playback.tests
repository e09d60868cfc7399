import ./job { Job }

test "however a load is wound about, it shows what a straight run shows" (ticks: List<u8>) {
  (scaffold, plan) = (Job.porch.scaffold(), Job.porch.starting_plan())
  var playback = Playback(scaffold, plan), latest = 0
  for tick in ticks {
    playback.seek(F64(tick) + 0.75)
    latest = max(latest, Int(tick))
    var straight = Relay(scaffold, plan)
    for _ in 0..tick { straight.step() }
    expect playback.shown == straight and playback.seen == latest
  }
}

test "a playback stops at both ends" {
  var playback = Playback(Job.porch.scaffold(), Job.porch.starting_plan())
  playback.seek(1e9)
  expect playback.is_at_end() and playback.is_all_seen() and playback.shown == playback.outcome
  playback.seek(-5.0)
  expect playback.shown.now == 0 and playback.is_all_seen() and not playback.is_at_end()
}

test "a load isn't all seen until its last tick" {
  var playback = Playback(Job.porch.scaffold(), Job.porch.starting_plan())
  last = F64(playback.outcome.now)
  playback.seek(last - 0.1)
  expect not playback.is_all_seen() and not playback.shown.is_over()
  playback.seek(last)
  expect playback.is_all_seen() and playback.shown.is_over()
}
