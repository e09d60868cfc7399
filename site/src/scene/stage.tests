import test_tabs { BrowserTab, css, open_tab }
import ../fixtures/player { choose, counts, place, set_aim, solve }

with test_tabs

fn drawn(tab: BrowserTab) -> List<Int> {
  ["waiting", "held", "airborne", "laid", "dropped"].map(kind => tab.count(css(".brick.{kind}")))
}

test "the picture has as many bricks in each place as the counts say" {
  tab = open_tab("/")
  expect drawn(tab) == [20, 0, 0, 0, 0]
  tab.click("Skip to the end")
  for tick in 0..2500 by 61 {
    tab.type("Time in the load", "{min(tick, 2450)}")
    expect drawn(tab) == counts(tab)
  }
}

test "a flying brick is drawn on its parabola" {
  // Hob lets go at tick 58, from 0.4 m across and 1.25 m up, at 7.4 m/s and 70°. After 0.2 s the
  // brick has gone 0.506 m across and 1.391 - 0.196 m up.
  tab = open_tab("/")
  tab.click("Skip to the end")
  tab.type("Time in the load", "68")
  expect place(tab, ".brick.airborne") == (90.6, -244.5)
}

test "a mason faces the pile to lift, and the catcher to throw" {
  tab = open_tab("/")
  expect tab.attribute(css(".worker-hob .body"), "transform") == "scale(-1 1)"
  tab.click("Skip to the end")
  tab.type("Time in the load", "50")
  expect tab.attribute(css(".worker-hob .body"), "transform") == "scale(1 1)"
  expect tab.attribute(css(".worker-agnes .body"), "transform") == "scale(-1 1)"
}

test "a held brick is in its mason's hands, and the first one laid is at the foot of the wall" {
  // Agnes stands at 2.8 m across and 2.2 m up, and has turned with her first brick by tick 111.
  tab = open_tab("/")
  set_aim(tab, "Agnes", 70, 74)
  tab.click("Skip to the end")
  tab.type("Time in the load", "111")
  expect place(tab, ".brick.held") == (302.0, -318.0)
  tab.type("Time in the load", "260")
  expect place(tab, ".brick.laid") == (82.0, -8.5)
}

test "the wall rises with each delivery" {
  // Its courses are 17 cm high, and have three bricks and two in turn. One comes every 1.8 s.
  set_time_limit(120s)
  tab = open_tab("/")
  solve(tab, :porch)
  tab.click("Skip to the end")
  courses = [1, 1, 1, 2, 2, 3, 3, 3, 4, 4, 5, 5, 5, 6, 6, 7, 7, 7, 8, 8]
  for i, course in courses {
    tab.type("Time in the load", "{270 + 90 * i}")
    expect tab.count(css(".brick.laid")) == i + 1
    expect place(tab, ".brick.laid:last-of-type").1 == 8.5 - 17.0 * F64(course)
  }
}

test "an arc's dots are where the first brick will be" {
  // After 0.6 s, Hob's brick has gone 1.519 m across and 4.172 - 1.764 m up.
  tab = open_tab("/")
  expect place(tab, ".arc.worker-hob .dot:nth-of-type(11)") == (191.9, -365.8)
}

test "the beams and the bell are drawn where they stop bricks" {
  tab = open_tab("/")
  choose(tab, :transept)
  expect tab.count(css(".beam[x='90'][y='-430'][width='125'][height='25']")) == 1

  // The bell rests at 5.98 m across, sways 0.8 m, and is farthest right at tick 45.
  choose(tab, :belfry)
  expect tab.count(css(".sweep[d='M518 -780h160'][stroke-width='64']")) == 1
  tab.click("Skip to the end")
  tab.type("Time in the load", "45")
  expect place(tab, ".bell") == (678.0, -780.0)
  tab.type("Time in the load", "95")
  expect place(tab, ".bell") == (518.0, -780.0)
}

test "the throwers sweat by the end of a load" {
  tab = open_tab("/")
  expect tab.count(css(".sweat")) == 0
  tab.click("Skip to the end")
  expect tab.count(css(".sweat")) == 2 and tab.count(css(".worker-hugh .sweat")) == 0
}

test "a mason who's had few bricks doesn't sweat" {
  // Hob tires so soon that Agnes gets only nine, which cost her 3.6%.
  tab = open_tab("/")
  set_aim(tab, "Hob", 70, 68)
  tab.click("Skip to the end")
  expect tab.count(css(".sweat")) == 1 and tab.count(css(".worker-hob .sweat")) == 1
}
