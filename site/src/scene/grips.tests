import test_tabs { BrowserTab, css }
import ../fixtures/player { choose, open_yard, orders, place, steps }

with test_tabs

const stage = css("#stage")
const desktop = (1400, 900)
const phone = (390, 900)

// The places are in centimeters, right and up from Hob's feet.
fn pull(tab: BrowserTab, from: (F64, F64), to: (F64, F64)) {
  tab.point_at(stage, from.0, -from.1)
  tab.pointer_down()
  tab.point_at(stage, to.0, -to.1)
  tab.pointer_up()
}

fn timber(tab: BrowserTab) -> List<Text> {
  ["right", "up", "width", "height"].map(field => tab.value("Timber 1 {field}"))
}

test "dragging a mason by the legs or the grip changes their step, and carries the rest along" {
  tab = open_yard(window: each(desktop, phone))
  y = each(250.0, 205.0)
  pull(tab, (280.0, y), (337.0, y - 81.0))
  expect steps(tab) == "Agnes 337/139, Hugh 270/220" and orders(tab) == "70° 74% 60° 56% 2.4 s"
  expect place(tab, ".mason.worker-hugh") == (607.0, -359.0)
}

test "a finger drags a mason too, and a touch that's interrupted puts them back" {
  tab = open_yard(window: phone)
  tab.finger_down(stage, 550.0, -425.0)
  tab.finger_move(stage, 500.0, -325.0)
  tab.finger_up()
  expect steps(tab) == "Agnes 280/220, Hugh 220/120"
  tab.finger_down(stage, 280.0, -205.0)
  tab.finger_move(stage, 330.0, -105.0)
  expect steps(tab) == "Agnes 330/120, Hugh 220/120"
  tab.cancel_touch()
  expect steps(tab) == "Agnes 280/220, Hugh 220/120"
}

test "a drag stops at the limits" {
  tab = open_yard(window: desktop)
  tab.point_at(stage, 280.0, -205.0)
  tab.pointer_down()
  tab.point_at(stage, -100.0, 30.0)
  expect steps(tab) == "Agnes 200/0, Hugh 270/220" and tab.is_visible("200 right · 0 up")
  tab.point_at(stage, 700.0, -600.0)
  expect steps(tab) == "Agnes 400/350, Hugh 270/220"
}

test "the picture holds still under a drag until the layout outgrows it, and is fitted afterward" {
  tab = open_yard(window: desktop)
  tab.point_at(stage, 550.0, -425.0)
  tab.pointer_down()
  tab.point_at(stage, 600.0, -475.0)
  expect tab.attribute(stage, "viewBox") == "-270 -710 1050 755"
  tab.point_at(stage, 600.0, -555.0)
  expect tab.attribute(stage, "viewBox") == "-270 -740 1050 785"
  tab.pointer_up()
  expect tab.attribute(stage, "viewBox") == "-270 -840 1100 885"
}

test "a timber can be moved and sized, and the bell moved" {
  tab = open_yard(window: desktop)
  tab.click("Add a timber")
  tab.click("Add the bell")
  pull(tab, (120.0, 572.0), (70.0, 372.0))
  expect timber(tab) == ["10", "360", "120", "25"]
  pull(tab, (143.0, 398.0), (93.0, 438.0))
  expect timber(tab) == ["10", "360", "70", "65"]
  pull(tab, (200.0, 470.0), (411.0, 592.0))
  expect (tab.value("Bell right"), tab.value("Bell up")) == ("411", "592")
}

test "a click on a mason doesn't clear the chart, and there's nothing to drag on a job" {
  tab = open_yard(window: desktop)
  tab.click("Skip to the end")
  pull(tab, (280.0, 205.0), (281.0, 205.0))
  expect tab.count(css(".drops")) == 1 and tab.count(css(".grip")) == 2
  choose(tab, :porch)
  expect tab.count(css(".grip")) == 0 and tab.count(css(".piece")) == 0
}
