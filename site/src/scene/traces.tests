import test_tabs { BrowserTab, css, open_tab, wait }
import ../fixtures/layouts { layout_of }
import ../fixtures/plans { plan_of }
import ../fixtures/player {
  after_load, build, drop_rows, give_orders, open_quietly, place, set_aim, solve,
}

with test_tabs

test "a drop is labeled as it falls, and then counted under its catcher" {
  tab = open_quietly()
  tab.click("Start the load")
  wait(2500ms)
  expect tab.count(css(".falling")) == 0 and tab.count(css(".total")) == 0
  wait(900ms)
  expect tab.texts(css(".falling")) == ["Too low"] and tab.texts(css(".total")) == ["Too low ×1"]
  tab.click("Skip to the end")
  expect tab.count(css(".falling")) == 0 and tab.texts(css(".total")) == ["Too low ×20"]
  expect tab.count(css("[transform='translate(550 -440)'] > .total")) == 1
}

test "a count goes over the head of a catcher who's level with a neighbor, and else under the feet" {
  (hughs_rise, label, is_overhead) = each((0, "Went over ×20", true), (200, "Too low ×20", false))
  tab = open_tab("/")
  tab.resize(1366, 768)
  build(tab, layout_of([(:agnes, 200, 0), (:hugh, 200, hughs_rise)]))
  give_orders(tab, plan_of([(55, 38), (60, 56)], 24))
  tab.click("Skip to the end")
  expect tab.texts(css(".total")) == [label]
  (count, hugh) = (tab.bounding_box(css(".total")), tab.bounding_box(css(".mason.worker-hugh")))
  expect count.x < hugh.x + hugh.width / 2.0 < count.x + count.width
  expect if is_overhead {
    count.y + count.height <= hugh.y
  } else {
    count.y >= hugh.y + hugh.height
  }
}

test "a trail runs from the thrower's hands to where the brick was lost" {
  // Agnes throws at 2.8 m/s across and 4.85 m/s up, and the brick is lost at its top, after 0.5 s.
  tab = open_tab("/")
  tab.click("Skip to the end")
  tab.type("Time in the load", "180")
  expect tab.count(css(".trail")) == 2
  expect tab.count(css(".trail[d='M320 -345Q390 -466.2 460 -465']")) == 1
  expect tab.attribute(css(".lost"), "transform") == "translate(460 -465)"
}

test "the trails outlast a change of plan, but not a change of job" {
  tab = open_tab("/")
  tab.click("Skip to the end")
  set_aim(tab, "Agnes", 70, 70)
  expect tab.count(css(".trail")) == 40 and tab.count(css(".total")) == 0
  solve(tab, :nave)
  expect tab.count(css(".trail")) == 0
}

test "the last brick reaches the ground, even when it's hurled past the top of the spire" {
  tab = open_tab("/")
  solve(tab, :spire)
  set_aim(tab, "Agnes", 58, 100)
  tab.click("Skip to the end")
  expect tab.texts(css(".total")) == ["Too fast ×20"] and tab.texts(css(".falling")) == []
}

// Winds to a tick when one brick is falling, and gives its place, where its label has to be too.
fn falling_at(tab: BrowserTab, tick: Int, label: Str) -> (F64, F64) {
  tab.type("Time in the load", "{tick}")
  expect tab.texts(css(".falling")) == [label]
  (x, y) = place(tab, ".falling")
  expect tab.count(css(".brick.dropped[transform^='translate({x} {y})']")) == 1
  (x, y)
}

test "a brick that goes by too fast bounces off the post behind the catcher" {
  tab = after_load(:transept, plan_of([(60, 85), (68, 66), (70, 83)], 24))
  expect tab.texts(css(".trouble")) == ["Too fast ×20"]
  first = drop_rows(tab)[0]
  expect (first.brick, first.time, first.throw, first.cause)
    == (1, "2.0 s", "Hob to Agnes", "Too fast")

  // It meets the post at tick 112, at 8.5 cm a tick, and comes back at a quarter of that. Winding
  // the load back shows the same fall.
  for _ in 0..2 {
    expect falling_at(tab, 98, "Too fast") == (286.5, -387.1)
    expect falling_at(tab, 112, "Too fast") == (405.5, -395.7)
    expect falling_at(tab, 132, "Too fast") == (363.0, -306.6)
    expect falling_at(tab, 155, "Too fast").0 == 314.1
    tab.type("Time in the load", "156")
    expect tab.count(css(".falling")) == 0
  }
}

test "a brick that goes over bounces off the bell, and keeps its label" {
  tab = after_load(:belfry, plan_of([(67, 75), (70, 98), (64, 84), (69, 71)], 24))
  expect drop_rows(tab)[0].throw == "Maud to Agnes"
  expect tab.texts(css(".drops b"))
    == List.filled_by(20, i => Text(if i == 4 { "Hit the bell" } else { "Went over" }))

  // The first is lost at tick 216, and meets the bell a tick later, at 6.7 cm a tick.
  expect falling_at(tab, 217, "Went over") == (544.6, -759.5)
  expect falling_at(tab, 237, "Went over") == (511.1, -657.6)
}

test "a brick that hits a beam bounces, though it's put down to tiring" {
  tab = after_load(:transept, plan_of([(67, 76), (67, 66), (70, 83)], 24))
  expect falling_at(tab, 2090, "Thrower tired") == (406.9, -516.2)
  expect falling_at(tab, 2110, "Thrower tired") == (382.8, -416.2)
}
