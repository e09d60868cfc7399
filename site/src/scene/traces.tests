import test_tabs { css, open_tab, wait }
import ../player { open_quietly, set_aim, solve }

with test_tabs

test "a drop is labeled as it falls, and then counted under its catcher" {
  tab = open_quietly()
  tab.click("Start the load")
  wait(2500ms)
  expect tab.count(css(".falling")) == 0 and tab.count(css(".total")) == 0
  wait(900ms)
  expect tab.texts(css(".falling")) == ["Too low"] and tab.texts(css(".total")) == ["Too low ×1"]
  tab.click("Skip to the end")
  expect tab.count(css(".falling")) == 0 and tab.texts(css(".total")) == ["Too low ×20"]
  expect tab.count(css("[transform='translate(550 -440)'] > .total")) == 1
}

test "a trail runs from the thrower's hands to where the brick was lost" {
  // Agnes throws at 2.8 m/s across and 4.85 m/s up, and the brick is lost at its top, after 0.5 s.
  tab = open_tab("/")
  tab.click("Skip to the end")
  tab.type("Time in the load", "180")
  expect tab.count(css(".trail")) == 2
  expect tab.count(css(".trail[d='M320 -345Q390 -466.2 460 -465']")) == 1
  expect tab.attribute(css(".lost"), "transform") == "translate(460 -465)"
}

test "the trails outlast a change of plan, but not a change of job" {
  tab = open_tab("/")
  tab.click("Skip to the end")
  set_aim(tab, "Agnes", 70, 70)
  expect tab.count(css(".trail")) == 40 and tab.count(css(".total")) == 0
  solve(tab, :nave)
  expect tab.count(css(".trail")) == 0
}

test "the last brick reaches the ground, even when it's hurled past the top of the spire" {
  tab = open_tab("/")
  solve(tab, :spire)
  set_aim(tab, "Agnes", 58, 100)
  tab.click("Skip to the end")
  expect tab.texts(css(".total")) == ["Too fast ×20"] and tab.texts(css(".falling")) == []
}
