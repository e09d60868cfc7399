// No dial, field or button moves in the window because a load's result comes or goes.
import test_tabs { BrowserTab, css, open_blank_tab, wait }
import ./fixtures/challenges { address_of }
import ./fixtures/plans { plan_of, solution }
import ./fixtures/player { build, choose, give_orders, orders, solve }
import ./rules/job { Job }
import ./rules/layout { Layout }
import ./rules/scaffold { Plan }

with test_tabs

// Anything narrower than a laptop has a touch screen, and so larger controls.
fn open_at(width: Int, height: Int) -> BrowserTab {
  tab = open_blank_tab()
  if width < 896 { tab.add_touch_screen() }
  tab.resize(width, height)
  tab.visit("/")
  tab.set_frame_rate(4)
  tab.click("Sound")
  tab
}

fn scrolled(tab: BrowserTab) -> F64 { 0.0 - tab.bounding_box(css("html")).y }

fn scroll_to(tab: BrowserTab, y: F64) { tab.scroll_by(css("html"), 0.0, y - scrolled(tab)) }

// The finger stays where it first came down, whatever is under it by then.
fn tap_three_times(tab: BrowserTab, target: Str) {
  box = tab.bounding_box(target)
  expect box.y >= 0.0 and box.y + box.height <= 750.0
  for _ in 0..3 {
    y = box.y + box.height / 2.0 + scrolled(tab)
    tab.finger_down(css("html"), box.x + box.width / 2.0, y)
    tab.finger_up()
  }
}

test "on a phone, three taps after a load all go to one dial" {
  set_time_limit(120s)
  tab = open_at(390, 750)
  tab.tap("Skip to the end")
  scroll_to(tab, 250.0)
  tap_three_times(tab, "Raise Hob's angle")
  expect orders(tab) == "73° 74% 60° 56% 2.4 s"

  tab.tap("Skip to the end")
  scroll_to(tab, 250.0)
  tap_three_times(tab, "Raise Agnes's strength")
  expect orders(tab) == "73° 74% 60° 59% 2.4 s"

  before = tab.bounding_boxes(css(".worker-hob .dial"))
  tab.tap("4×")
  tab.tap("Start the load")
  wait(15s)
  expect tab.count(css(".outcome")) == 1 and scrolled(tab) == 250.0
  expect tab.bounding_boxes(css(".worker-hob .dial")) == before
}

test "one click takes a step that's been typed, and starts or skips the load" {
  set_time_limit(120s)
  (width, height, has_timber) = each((1366, 768, true), (390, 750, true), (390, 750, false))
  tab = open_at(width, height)
  choose(tab, :yard)
  if has_timber { tab.click("Add a timber") }
  tab.click("Skip to the end")
  expect tab.texts(css(".outcome h2")) == ["0 of 20 laid in 48.92 s"]

  button = each("Start the load", "Skip to the end")
  tab.type("Agnes's step right", "290")
  tab.point_at(button, 40.0, 16.0)
  tab.pointer_down()
  tab.pointer_up()
  expect tab.value("Agnes's step right") == "290"
  if button == "Start the load" {
    expect tab.is_visible("Pause")
  } else {
    expect tab.texts(css(".outcome h2")) == ["0 of 20 laid in 48.96 s"]
  }
}

// A result's own button comes and goes with it, and so does the table with a load.
const controls = ":is(button, input, select):not(.outcome *, .drops *), .report"
const controls_and_table = ":is(button, input, select):not(.outcome *)"

// Brings or removes the result, and checks all that's in the window before or after.
fn expect_steady(tab: BrowserTab, height: Int, watched: Str, change: fn()) {
  (before, results) = (tab.bounding_boxes(css(watched)), tab.count(css(".outcome")))
  change()
  after = tab.bounding_boxes(css(watched))
  expect tab.count(css(".outcome")) == 1 - results and after.size == before.size
  for i, was in before {
    if [was, after[i]].any(box => box.y < F64(height) and box.y + min(box.height, 44.0) > 0.0) {
      expect (after[i].x, after[i].y, after[i].width) == (was.x, was.y, was.width)
    }
  }
}

type Scene = job | plain_yard | record_yard | challenge

// In the last two, a timber is in the corner of the sky where the result could lie.
fn set_scene(tab: BrowserTab, scene: Scene) {
  match scene {
    :job => {
      choose(tab, :belfry)
      give_orders(tab, Plan { ..solution(:belfry), pace: 25 })
    }
    :plain_yard => choose(tab, :yard)
    :record_yard => {
      build(tab, timbered())
      give_orders(tab, solution(:porch))
    }
    :challenge => tab.visit(address_of(timbered(), solution(:porch)))
  }
}

fn timbered() -> Layout { Layout.starting().with_new_timber() }

test "no control moves as a result comes or goes, at any size or scroll" {
  set_time_limit(120s)
  (width, height) = each((320, 568), (390, 750), (800, 400), (900, 500), (1366, 768), (1500, 1400))
  scene = each(Scene.all)
  tab = open_at(width, height)
  set_scene(tab, scene)
  is_yard = scene is :plain_yard | :record_yard

  // A fired event doesn't scroll to its control, as a click would.
  for turn, above_chart in [60.0, 200.0, 450.0, 800.0, 9999.0] {
    y = max(0.0, tab.bounding_box(css(".report")).y + scrolled(tab) - above_chart)
    scroll_to(tab, y)
    expect_steady(tab, height, controls, () => tab.fire_event("Skip to the end", "click"))
    scroll_to(tab, y)
    expect_steady(tab, height, controls_and_table, () => tab.fire_event("Raise Pace", "click"))
    tab.fire_event("Lower Pace", "click")
    expect_steady(tab, height, controls, () => tab.fire_event("Skip to the end", "click"))

    // Each of these takes the table away too.
    if is_yard { tab.type("Hugh's step right", "{269 - turn}") }
    scroll_to(tab, y)
    expect_steady(tab, height, controls, () => {
      if is_yard { tab.press("enter") } else { tab.fire_event("Start the load", "click") }
    })
  }
}

test "the longest results show whole, and hide no throw" {
  set_time_limit(120s)
  tab = open_at(390, 750)
  match each("button", "fifteen stars", "timber") {
    "fifteen stars" => for job in Job.all.reversed() {
      solve(tab, job)
      tab.click("Skip to the end")
    }
    "timber" => set_scene(tab, :challenge)
    else => {}
  }

  // This gets the longest advice, which is that a faster pace won't help.
  give_orders(tab, plan_of([(68, 73), (69, 77)], 19))
  tab.click("Skip to the end")

  // Each is the narrowest window for one of the styles, such as `.room` in panels/outcome.css.
  for width in [320, 352, 390, 512, 896, 1152] {
    for height in [600, 768] {
      tab.resize(width, height)
      result = tab.bounding_box(css(".outcome"))
      expect result.y + result.height <= tab.bounding_box(css(".transport")).y
      expect tab.bounding_boxes(css(".arc .dot, .ring, .mason, .beam"))
        .all(box => not box.overlaps(result))
    }
  }
}

test "the room for the result takes nothing from the picture, and they fit the window together" {
  (width, height, picture) = each((390, 750, (368.0, 294.0)), (1366, 768, (968.0, 496.0)))
  tab = open_at(width, height)
  choose(tab, :yard)
  tab.click("Skip to the end")
  stage = tab.bounding_box(css("#stage"))
  expect (stage.width.round(), stage.height.round()) == picture
  expect tab.bounding_boxes(css("#stage, .outcome, .transport"))
    .all(box => box.y >= 0.0 and box.y + box.height <= F64(height))
}

test "a step that leaves no lasting aim moves no control, so the next click lands" {
  tab = open_at(1366, 768)
  choose(tab, :yard)
  before = tab.bounding_boxes(css(controls))
  tab.type("Hugh's step up", "0.5")
  tab.press("enter")
  expect tab.is_visible("No aim lasts the load") and tab.bounding_boxes(css(controls)) == before
}
