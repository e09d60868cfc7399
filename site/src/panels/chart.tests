import test_tabs { css, open_tab, wait }
import ../fixtures/challenges { porch_at }
import ../fixtures/plans { plan_of }
import ../fixtures/player { after_load, open_quietly, set_aim, solve }

with test_tabs

test "before any load, the chart has its rows and says what to do" {
  tab = open_tab("/")
  expect tab.texts(css(".rows b")) == ["Hugh", "Agnes", "Hob"]
  expect tab.is_visible("Start a load, and each brick's climb is charted here.")
  expect tab.count(css(".plot rect")) == 0 and tab.count(css(".jammed")) == 0
  expect tab.attribute(css(".mortar"), "d") == "M2000 0v120"

  // The plot is 41 s wide.
  expect tab.texts(css(".axis span")) == ["0 s", "10 s", "20 s", "30 s", "40 s"]
  expect tab.attribute(css(".axis span", text: "40 s"), "style")?.contains("97.56%") == true
}

test "the plot draws the first brick's climb to time" {
  tab = open_quietly()
  tab.click("Start the load")
  wait(2200ms)

  // Hob turns for 8 ticks and winds up for 49. His brick comes within Agnes's reach 33 ticks
  // later, at 1.67 m across and 2.46 m up, and she needs 20 + 31 ticks, and 20 to turn back.
  expect tab.count(css(".holding[x='1'][y='94'][width='57']")) == 1
  expect tab.count(css(".turning[x='58'][width='8']")) == 1
  expect tab.attribute(css(".climb"), "d") == "M58 94L91 66"
  expect tab.count(css(".holding[x='91'][y='54'][width='51']")) == 1
  expect tab.count(css(".turning[x='142'][width='20']")) == 1

  wait(1200ms)
  expect tab.attribute(css(".drop"), "d") == "M167 28h0.01"
  expect tab.texts(css(".figures span")) == ["0 caught", "Too low ×1", "1 caught", "2 lifted"]
}

test "the chart finds the mason who can't keep up, and stays whole when the load is wound back" {
  // Osbert needs 2.36 s for a brick, so at 1.8 s he's still turning for every other one.
  tab = open_tab("/")
  solve(tab, :nave)
  tab.type("Pace", "18")
  tab.click("Skip to the end")
  tab.type("Time in the load", "100")
  expect tab.texts(css(".jammed b")) == ["Osbert"]
  expect tab.is_visible("The worst link was from Wat to Osbert.")
  expect tab.texts(css(".figures span"))
    == ["10 caught", "10 caught", "Still turning ×10", "20 caught", "20 lifted"]
  expect tab.count(css(".drop.fault-timing")) == 10 and tab.count(css(".climb.failed")) == 10
  expect tab.attribute(css(".playhead"), "d") == "M100 0v160"
}

test "the chart marks the link that lost the most, which needn't be the first to lose one" {
  // Agnes loses the first nine bricks, and then Hob is too tired to reach her.
  tab = after_load(:porch, plan_of([(70, 68), (60, 56)], 24))
  expect tab.texts(css(".figures span"))
    == ["0 caught", "Too low ×9", "9 caught", "Thrower tired ×11", "20 lifted"]
  expect tab.texts(css(".jammed b")) == ["Agnes"]
  expect tab.is_visible("The worst link was from Hob to Agnes.")
  expect tab.has_text(
    css(".outcome p"),
    "Hob tired, and 11 bricks sank too far for Agnes to catch.",
  )
}

test "the plot widens to hold a load that outlasts the mortar" {
  // At 4 s a brick, the last leaves the pile after 76 s.
  tab = open_tab("/")
  solve(tab, :porch)
  tab.type("Pace", "40")
  tab.click("Skip to the end")
  expect tab.texts(css(".axis span")).last() == "80 s"
}

test "however late the mortar sets, the axis can be read on a phone" {
  tab = open_tab("/")
  tab.resize(360, 740)
  for seconds in [70, 71, 99, 100, 120] {
    tab.visit(porch_at(seconds))
    labels = tab.bounding_boxes(css(".axis span"))
    for i in 1..labels.size { expect not labels[i - 1].overlaps(labels[i]) }
  }

  expect tab.texts(css(".axis span")) == ["0 s", "30 s", "60 s", "90 s", "120 s"]
}

test "after a change, the chart says that it's about the earlier plan" {
  tab = open_tab("/")
  solve(tab, :porch)
  tab.click("Skip to the end")
  expect tab.is_visible("No brick has been dropped.")
  set_aim(tab, "Hob", 40, 40)
  expect tab.is_visible("No brick has been dropped. That was before your latest change.")
}
