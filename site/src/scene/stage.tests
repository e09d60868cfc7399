import test_tabs { BrowserTab, css, open_tab }
import ../player { counts, place }

with test_tabs

fn drawn(tab: BrowserTab) -> List<Int> {
  ["waiting", "held", "airborne", "laid", "dropped"].map(kind => tab.count(css(".brick.{kind}")))
}

test "the picture has as many bricks in each place as the counts say" {
  tab = open_tab("/")
  expect drawn(tab) == [20, 0, 0, 0, 0]
  tab.click("Skip to the end")
  for tick in 0..2500 by 61 {
    tab.type("Time in the load", "{min(tick, 2450)}")
    expect drawn(tab) == counts(tab)
  }
}

test "a flying brick is drawn on its parabola" {
  // Hob lets go at tick 58, from 0.4 m across and 1.25 m up, at 7.4 m/s and 70°. After 0.2 s the
  // brick has gone 0.506 m across and 1.391 - 0.196 m up.
  tab = open_tab("/")
  tab.click("Skip to the end")
  tab.type("Time in the load", "68")
  expect place(tab, ".brick.airborne") == (90.6, -244.5)
}

test "a mason faces the pile to lift, and the catcher to throw" {
  tab = open_tab("/")
  expect tab.attribute(css(".worker-hob .body"), "transform") == "scale(-1 1)"
  tab.click("Skip to the end")
  tab.type("Time in the load", "50")
  expect tab.attribute(css(".worker-hob .body"), "transform") == "scale(1 1)"
  expect tab.attribute(css(".worker-agnes .body"), "transform") == "scale(-1 1)"
}
