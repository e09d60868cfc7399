import ./solutions { plan_of, played, solution }

// Wat throws too gently to last, and the pace is too fast for Osbert.
const muddle = plan_of([(60, 78), (72, 73), (69, 79)], 20)

test "a report only knows what had happened by its tick" {
  relay = played(:nave, muddle)
  var earlier = Relay(relay.scaffold, relay.plan)
  for tick in 0..relay.now by 97 {
    earlier.run_to(tick)
    expect Report.of(relay, tick) == Report.of(earlier, Int.max_value())
  }
}

test "every drop is in one trouble, and the commonest comes first" {
  relay = played(:nave, muddle)
  report = Report.of(relay, relay.now)
  expect report.worst_link() == 1
    and report.troubles(0).is_empty()
    and report.troubles(2).is_empty()
  [first, second] = report.troubles(1) else panic("there should be two troubles")
  expect (first.cause, second.cause) == (:turning, :tired) and first.count >= second.count
  expect first.count + second.count == relay.tally().dropped
}

test "a clean load has no worst link" {
  relay = played(:nave, solution(:nave))
  expect Report.of(relay, relay.now).worst_link() is none
}
