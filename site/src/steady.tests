// No dial, field or button moves in the window because a load's result comes or goes.
import test_tabs { BrowserTab, css, open_blank_tab, wait }
import ./player { go_to_yard, orders }

with test_tabs

// Anything narrower than a laptop has a touch screen, and so larger controls.
fn open_at(width: Int, height: Int) -> BrowserTab {
  tab = open_blank_tab()
  if width < 896 { tab.add_touch_screen() }
  tab.resize(width, height)
  tab.visit("/")
  tab.set_frame_rate(4)
  tab.click("Sound")
  tab
}

fn scrolled(tab: BrowserTab) -> F64 { 0.0 - tab.bounding_box(css("html")).y }

fn scroll_to(tab: BrowserTab, y: F64) { tab.scroll_by(css("html"), 0.0, y - scrolled(tab)) }

// The finger stays where it first came down, whatever is under it by then.
fn tap_three_times(tab: BrowserTab, target: Str) {
  box = tab.bounding_box(target)
  expect box.y >= 0.0 and box.y + box.height <= 750.0
  for _ in 0..3 {
    y = box.y + box.height / 2.0 + scrolled(tab)
    tab.finger_down(css("html"), box.x + box.width / 2.0, y)
    tab.finger_up()
  }
}

test "on a phone, three taps after a load all go to one dial" {
  set_time_limit(120s)
  tab = open_at(390, 750)
  tab.tap("Skip to the end")
  scroll_to(tab, 250.0)
  tap_three_times(tab, "Raise Hob's angle")
  expect orders(tab) == "73° 74% 60° 56% 2.4 s"

  tab.tap("Skip to the end")
  scroll_to(tab, 250.0)
  tap_three_times(tab, "Raise Agnes's strength")
  expect orders(tab) == "73° 74% 60° 59% 2.4 s"

  before = tab.bounding_boxes(css(".worker-hob .dial"))
  tab.tap("4×")
  tab.tap("Start the load")
  wait(15s)
  expect tab.count(css(".outcome")) == 1 and scrolled(tab) == 250.0
  expect tab.bounding_boxes(css(".worker-hob .dial")) == before
}

test "one click takes a step that's been typed, and starts or skips the load" {
  set_time_limit(120s)
  (width, height, has_timber) = each((1366, 768, true), (390, 750, true), (390, 750, false))
  tab = open_at(width, height)
  go_to_yard(tab)
  if has_timber { tab.click("Add a timber") }
  tab.click("Skip to the end")
  expect tab.texts(css(".outcome h2")) == ["0 of 20 laid in 48.92 s"]

  button = each("Start the load", "Skip to the end")
  tab.type("Agnes's step right", "290")
  tab.point_at(button, 40.0, 16.0)
  tab.pointer_down()
  tab.pointer_up()
  expect tab.value("Agnes's step right") == "290"
  if button == "Start the load" {
    expect tab.is_visible("Pause")
  } else {
    expect tab.texts(css(".outcome h2")) == ["0 of 20 laid in 48.96 s"]
  }
}
