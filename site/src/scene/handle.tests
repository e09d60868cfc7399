import test_tabs { BrowserTab, css, open_tab }
import ../fixtures/player { place }

with test_tabs

fn pick_up_agnes(tab: BrowserTab) {
  (x, y) = place(tab, ".handle.worker-agnes")
  tab.point_at(css("#stage"), x, y)
  tab.pointer_down()
}

fn agnes_aim(tab: BrowserTab) -> (Text, Text) {
  (tab.value("Agnes's angle"), tab.value("Agnes's strength"))
}

test "dragging the top of an arc into a ring aims there, in a wide window or a narrow one" {
  tab = open_tab("/")
  tab.resize(each(1500, 390), 800)
  expect tab.is_visible("Drag me")
  pick_up_agnes(tab)

  // A top that's 1.85 m across and 2.41 m up takes 69°, and 6.87 m/s upward, which is 7.4 in all.
  tab.point_at(css("#stage"), 505.0, -586.0)
  expect tab.is_visible("69° · 74%")
  tab.pointer_up()
  tab.point_at(css("#stage"), 400.0, -300.0)
  expect agnes_aim(tab) == ("69", "74") and not tab.is_visible("Drag me")
  expect tab.texts(css(".crew .badge")) == ["Good while fresh", "Good while fresh"]
}

test "a drag that's cut short by starting the load changes nothing more" {
  tab = open_tab("/")
  pick_up_agnes(tab)
  tab.press_in("Start the load", "enter")
  tab.point_at(css("#stage"), 505.0, -586.0)
  tab.pointer_up()
  tab.click("Pause")
  tab.hover(css(".handle.worker-agnes"))
  expect agnes_aim(tab) == ("60", "56") and tab.is_visible("Carry on")
}

test "a drag that's too small to change the aim doesn't call off a paused load" {
  tab = open_tab("/")
  tab.click("Skip to the end")
  tab.type("Time in the load", "70")
  (x, y) = place(tab, ".handle.worker-agnes")
  pick_up_agnes(tab)
  tab.point_at(css("#stage"), x + 1.0, y)
  tab.pointer_up()
  expect agnes_aim(tab) == ("60", "56") and tab.is_visible("Carry on")
}

test "a handle stays in the picture when its arc doesn't" {
  tab = open_tab("/")
  tab.type("Agnes's strength", "100")
  tab.type("Agnes's angle", "85")
  expect place(tab, ".handle.worker-agnes").1 > -710.0
}
