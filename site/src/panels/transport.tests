import test_tabs { css, open_tab, wait }
import ../fixtures/player { choose, counts, open_quietly }

with test_tabs

// On the porch, Hob lifts the first brick at 0.02 s and throws it at 1.16 s. Agnes has it by 1.9 s,
// and her starting throw is too low.
test "the counts follow the first brick up the scaffold" {
  tab = open_quietly()
  wait(1s)
  expect counts(tab) == [20, 0, 0, 0, 0]
  tab.click("Start the load")
  wait(1s)
  expect counts(tab) == [19, 1, 0, 0, 0]
  wait(400ms)
  expect counts(tab) == [19, 0, 1, 0, 0]
  wait(600ms)
  expect counts(tab) == [19, 1, 0, 0, 0]
  wait(1400ms)
  expect counts(tab) == [18, 1, 0, 0, 1]
}

test "the counts and their blocks total twenty on every frame of a load" {
  tab = open_quietly()
  tab.set_frame_rate(8)
  tab.click("4×")
  always(
    () => counts(tab).sum() == 20 and tab.count(css(".tally i")) == 20,
    () => {
      tab.click("Start the load")
      wait(14s)
    },
  )

  expect counts(tab) == [0, 0, 0, 0, 20] and tab.is_visible("Start the load")
}

test "a paused load stands still, and carries on from there" {
  tab = open_quietly()
  tab.click("Start the load")
  wait(1s)
  tab.click("Pause")
  wait(5s)
  expect tab.texts(css(".clock")) == ["1.0 s"]
  tab.click("2×")
  tab.click("Carry on")
  wait(1s)
  expect tab.texts(css(".clock")) == ["3.0 s"]
}

test "a load can be skipped, wound back and started again" {
  tab = open_tab("/")
  expect tab.is_disabled("Time in the load")
  tab.click("Skip to the end")
  tab.click("Skip to the end")
  expect counts(tab) == [0, 0, 0, 0, 20]
  tab.type("Time in the load", "70")
  expect counts(tab) == [19, 0, 1, 0, 0] and tab.texts(css(".clock")) == ["1.4 s"]
  tab.click("Skip to the end")
  tab.click("Start the load")
  expect counts(tab) == [20, 0, 0, 0, 0] and tab.is_visible("Pause")
}

test "winding a load pauses it there" {
  tab = open_quietly()
  tab.click("Start the load")
  wait(1s)
  tab.type("Time in the load", "500")
  wait(1s)
  expect tab.texts(css(".clock")) == ["10.0 s"] and tab.is_visible("Carry on")
}

test "a load doesn't run on unseen while its tab is hidden" {
  tab = open_quietly()
  tab.click("Start the load")
  wait(500ms)
  tab.hide()
  wait(60s)
  tab.show()
  wait(100ms)
  expect counts(tab) == [19, 1, 0, 0, 0]
}

test "choosing another job stops the load, and choosing the same one doesn't" {
  tab = open_quietly()
  tab.click("Start the load")
  wait(1s)
  choose(tab, :porch)
  expect tab.is_visible("Pause")
  choose(tab, :nave)
  wait(1s)
  expect counts(tab) == [20, 0, 0, 0, 0] and tab.is_visible("Start the load")
}
