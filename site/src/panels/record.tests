import test_tabs { BrowserTab, css, open_tab, wait }
import ../player {
  build, give_orders, go_to_yard, open_quietly, orders, play, set_aim, set_step, steps,
}
import ../rules/layouts { belled, belled_plan, layout_of }
import ../rules/solutions { plan_of, solution }

with test_tabs

fn record(tab: BrowserTab) -> Text { tab.texts(css(".record h2"))[0] }

// Each drop's number and cause.
fn drops(tab: BrowserTab) -> List<Text> {
  tab.texts(css(".drops tbody td")).chunks(6).map(cells => "{cells[0]} {cells[3]}")
}

test "the first twenty set a record once they've been seen, and earn the porch nothing" {
  tab = open_quietly()
  go_to_yard(tab)
  give_orders(tab, solution(:porch))
  tab.click("Start the load")
  wait(1s)
  expect record(tab) == "No record yet" and tab.is_disabled("Back to my record")
  expect tab.is_disabled("Copy a challenge") and tab.has_text(css("#copy-note"), "needs a record")
  expect play(tab) == "20 of 20 laid in 38.88 s" and record(tab) == "Your record is 38.88 s"
  expect tab.count(css(".earned")) == 0 and not tab.is_disabled("Copy a challenge")
  tab.click("Add Maud")
  expect record(tab) == "Your record is 38.88 s, on another layout"
  expect tab.count(css(".climb")) == 0 and tab.is_disabled("Copy a challenge")
  expect tab.has_text(css("#copy-note"), "needs your record's layout")
}

test "nineteen on another layout leave the record as it was" {
  tab = open_tab("/")
  build(tab, layout_of([(:hugh, 317, 200)]))
  give_orders(tab, plan_of([(68, 73)], 20))
  expect play(tab) == "20 of 20 laid in 40.86 s"
  set_step(tab, "Hugh", 318, 200)
  expect play(tab).starts_with("19 of 20 ") and drops(tab) == ["No. 20 Thrower tired"]
  expect record(tab) == "Your record is 40.86 s, on another layout"
  expect tab.is_disabled("Copy a challenge")
  set_step(tab, "Hugh", 317, 200)
  expect record(tab) == "Your record is 40.86 s" and not tab.is_disabled("Copy a challenge")
}

test "a tie or a slower load doesn't replace the record, which can be gone back to" {
  tab = open_tab("/")
  build(tab, belled())
  give_orders(tab, belled_plan(pace: 24))
  expect play(tab).starts_with("11 of 20 ") and record(tab) == "No record yet"
  expect drops(tab) == [6, 7, 8, 9, 10, 11, 12, 19, 20].map(brick => "No. {brick} Hit the bell")
  tab.type("Pace", "26")
  expect play(tab) == "20 of 20 laid in 56.38 s" and tab.is_visible("That's your record.")
  set_aim(tab, "Osbert", 68, 68)
  expect play(tab) == "20 of 20 laid in 56.38 s" and not tab.is_visible("That's your record.")
  set_aim(tab, "Osbert", 68, 70)
  expect play(tab) == "20 of 20 laid in 56.40 s" and record(tab) == "Your record is 56.38 s"

  tab.click("Remove Maud")
  tab.type("Pace", "30")
  tab.reload()
  expect steps(tab) == "Osbert 240/260, Hugh 300/180"
  tab.click("Back to my record")
  tab.reload()
  expect steps(tab) == "Maud 260/200, Osbert 240/260, Hugh 300/180"
  expect orders(tab) == "68° 71% 74° 77% 68° 69% 2.6 s"
}

test "a faster load replaces the record, and so does a slower one on another layout" {
  tab = open_tab("/")
  build(tab, belled())
  give_orders(tab, belled_plan(osberts_strength: 70))
  _ = play(tab)
  expect record(tab) == "Your record is 56.40 s"
  set_aim(tab, "Osbert", 68, 69)
  _ = play(tab)
  expect record(tab) == "Your record is 56.38 s"
  tab.click("Remove the bell")
  tab.type("Pace", "27")
  _ = play(tab)
  expect record(tab) == "Your record is 58.28 s"
}

test "two tabs in the yard keep their own layouts and loads, and share the faster record" {
  (one, other) = (open_quietly(), open_tab("/"))
  for tab in [one, other] {
    go_to_yard(tab)
    give_orders(tab, solution(:porch))
  }

  one.type("Pace", "20")
  one.click("Start the load")
  _ = play(other)
  other.click("Add Wat")
  expect one.is_visible("Pause") and steps(one) == "Agnes 280/220, Hugh 270/220"
  expect play(one) == "20 of 20 laid in 42.68 s" and record(one) == "Your record is 38.88 s"
  one.reload()
  expect steps(one).contains("Wat") and orders(one) == "68° 73% 67° 72% 60° 56% 1.8 s"
}
