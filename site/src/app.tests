import test_tabs { BrowserTab, css, open_tab }
import ./fixtures/challenges { address_of }
import ./fixtures/layouts { spire_by_hand }
import ./fixtures/plans { solution }
import ./fixtures/player { build, choose, counts, crew, open_quietly, play, set_aim, set_number }

with test_tabs

// This is the example in README.md, so change the two together.
test "a first visit goes from no stars to three on the porch" {
  tab = open_tab("/")
  expect play(tab).starts_with("0 of 20 laid in 49.0 s") and tab.count(css(".outcome .earned")) == 0
  expect tab.texts(css(".outcome p"))
    == ["Agnes threw 20 bricks too low for Hugh. Raise the top of the arc."]

  set_aim(tab, "Agnes", 70, 74)
  expect play(tab).starts_with("20 of 20 laid in 50.4 s")
    and tab.count(css(".outcome .earned")) == 2
  expect tab.texts(css(".outcome p")) == [
    "The mortar set at 40 s, so allow less time between bricks. Agnes is the slowest, at 1.78 s a brick.",
  ]

  set_aim(tab, "Hob", 68, 73)
  set_aim(tab, "Agnes", 67, 72)
  tab.type("Pace", "18")
  expect play(tab).starts_with("20 of 20 laid in 38.9 s")
    and tab.count(css(".outcome .earned")) == 3
  expect tab.texts(css(".outcome p")) == ["Not a brick lost, and the mortar is still wet."]
}

test "each job has its own scaffold and hazards" {
  tab = open_tab("/")
  expect tab.count(css(".plank")) == 1 and tab.count(css(".beam")) == 0
  choose(tab, :spire)
  expect tab.count(css(".plank")) == 4
  expect tab.count(css(".beam")) == 2 and tab.count(css(".bell")) == 1
}

test "going from a long chain to a short one, in the middle of a load, leaves nothing behind" {
  tab = open_quietly()
  choose(tab, :spire)
  tab.click("Skip to the end")
  tab.click("Watch brick 9")
  choose(tab, :porch)
  expect tab.count(css(".mason")) == 3 and tab.count(css(".handle")) == 2
  expect tab.count(css(".rows li")) == 3 and tab.count(css(".drops")) == 0
  expect counts(tab) == [20, 0, 0, 0, 0]
}

test "the largest job fits a phone, with every tab in view" {
  tab = open_tab("/")
  tab.resize(360, 740)
  choose(tab, :spire)
  tab.click("Skip to the end")
  expect not tab.overflows_horizontally(css("html"))
  expect not tab.overflows_horizontally(css("[role=tablist]"))
}

test "a full yard and a challenge fit a phone, with all seven tabs in reach" {
  tab = open_tab(address_of(spire_by_hand(), solution(:spire)))
  tab.resize(390, 800)
  expect not tab.overflows_horizontally(css("html"))
  build(tab, spire_by_hand())
  tab.click("Add a timber")
  tab.click("Skip to the end")
  expect not tab.overflows_horizontally(css("html"))
  expect not tab.overflows_horizontally(css("[role=tablist]"))
  boxes = tab.bounding_boxes(css("[role=tab]"))
  expect boxes.size == 7 and boxes.all(box => box.width >= 40.0 and box.x + box.width <= 390.0)
}

fn open_full_yard_on_a_laptop() -> BrowserTab {
  tab = open_quietly()
  tab.resize(1366, 768)
  build(tab, spire_by_hand())
  tab.click("Add a timber")
  tab
}

// Scrolls the page until the target is this far from the top of the window, or as near as it goes.
fn scroll_until_at(tab: BrowserTab, target: Str, y: F64) {
  tab.scroll_by(css("html"), 0.0, tab.bounding_box(target).y - y)
}

fn is_in_window(tab: BrowserTab, target: Str) -> Bool {
  boxes = tab.bounding_boxes(target)
  not boxes.is_empty() and boxes.all(box => box.y >= 0.0 and box.y + box.height <= 768.0)
}

test "on a laptop, a full yard's picture is in view wherever a mason's sliders are" {
  set_time_limit(120s)
  tab = open_full_yard_on_a_laptop()
  if each(false, true) {
    // With a timber in the sky, the load's result takes up room under the picture.
    set_number(tab, "Timber 3 right", 0)
    set_number(tab, "Timber 3 up", 1300)
    tab.click("Skip to the end")
  }

  for name in crew(tab)[..5] {
    for y in [740.0, 2.0] {
      scroll_until_at(tab, "{name}'s strength", y)
      expect is_in_window(tab, "{name}'s strength")
      for part in [".site", ".arc", ".ring"] { expect is_in_window(tab, css(part)) }
    }
  }
}

test "on a laptop, a full yard's picture covers neither the chart nor the table" {
  tab = open_full_yard_on_a_laptop()
  tab.click("Skip to the end")
  for part in ["figure", ".drops thead", ".drops tbody tr:last-child"] {
    scroll_until_at(tab, css(part), 2.0)
    expect is_in_window(tab, css(part))
    expect not tab.bounding_box(css(".site")).overlaps(tab.bounding_box(css(".report")))
  }

  tab.click("Watch brick 20")
  expect tab.bounding_box(css("#stage")).y.round() == 0.0
}

test "the bricks total twenty whatever the player presses" {
  set_time_limit(120s)
  tab = open_quietly()
  tab.set_frame_rate(4)
  for _ in 0..15 {
    tab.run_random_steps(8)
    expect counts(tab).sum() == 20 and tab.count(css(".brick")) == 20
  }
}

test "the bricks total twenty whatever the player presses in the yard" {
  set_time_limit(120s)
  tab = open_quietly()
  tab.set_frame_rate(4)
  for _ in 0..15 {
    choose(tab, :yard)
    tab.run_random_steps(8)
    expect counts(tab).sum() == 20 and tab.count(css(".brick")) == 20
  }
}
