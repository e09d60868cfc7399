import test_tabs { BrowserTab, css, open_tab, wait }
import ../fixtures/challenges { porch_at }
import ../fixtures/layouts { belled, belled_plan, layout_of }
import ../fixtures/plans { plan_of, solution }
import ../fixtures/player {
  build, copies, drop_rows, give_orders, mortar_field, open_with_record, open_yard, orders, play,
  set_aim, set_number, set_step, steps,
}

with test_tabs

fn record(tab: BrowserTab) -> Text { tab.texts(css(".record h2"))[0] }

test "the first twenty set a record once they've been seen, and earn the porch nothing" {
  tab = open_yard()
  give_orders(tab, solution(:porch))
  tab.click("Start the load")
  wait(1s)
  expect record(tab) == "No record yet" and tab.is_disabled("Back to my record")
  expect tab.is_disabled("Copy a challenge") and tab.has_text(css("#copy-note"), "needs a record")
  expect play(tab) == "20 of 20 laid in 38.88 s" and record(tab) == "Your record is 38.88 s"
  expect tab.count(css(".earned")) == 0 and not tab.is_disabled("Copy a challenge")
  tab.click("Add Maud")
  expect record(tab) == "Your record is 38.88 s, on another layout"
  expect tab.count(css(".climb")) == 0 and tab.is_disabled("Copy a challenge")
  expect tab.has_text(css("#copy-note"), "needs your record's layout")
}

test "nineteen on another layout leave the record as it was" {
  tab = open_tab("/")
  build(tab, layout_of([(:hugh, 317, 200)]))
  give_orders(tab, plan_of([(68, 73)], 20))
  expect play(tab) == "20 of 20 laid in 40.86 s"
  set_step(tab, "Hugh", 318, 200)
  expect play(tab).starts_with("19 of 20 ")
  expect drop_rows(tab).map(row => (row.brick, row.cause)) == [(20, "Thrower tired")]
  expect record(tab) == "Your record is 40.86 s, on another layout"
  expect tab.is_disabled("Copy a challenge")
  set_step(tab, "Hugh", 317, 200)
  expect record(tab) == "Your record is 40.86 s" and not tab.is_disabled("Copy a challenge")
}

test "a tie or a slower load doesn't replace the record, which can be gone back to" {
  tab = open_tab("/")
  build(tab, belled())
  give_orders(tab, belled_plan(pace: 24))
  expect play(tab).starts_with("11 of 20 ") and record(tab) == "No record yet"
  expect drop_rows(tab).map(row => row.brick) == [6, 7, 8, 9, 10, 11, 12, 19, 20]
  expect drop_rows(tab).all(row => row.cause == "Hit the bell")
  tab.type("Pace", "26")
  expect play(tab) == "20 of 20 laid in 56.38 s" and tab.is_visible("That's your record.")
  set_aim(tab, "Osbert", 68, 68)
  expect play(tab) == "20 of 20 laid in 56.38 s" and not tab.is_visible("That's your record.")
  set_aim(tab, "Osbert", 68, 70)
  expect play(tab) == "20 of 20 laid in 56.40 s" and record(tab) == "Your record is 56.38 s"

  tab.click("Remove Maud")
  tab.type("Pace", "30")
  tab.reload()
  expect steps(tab) == "Osbert 240/260, Hugh 300/180"
  tab.click("Back to my record")
  tab.reload()
  expect steps(tab) == "Maud 260/200, Osbert 240/260, Hugh 300/180"
  expect orders(tab) == "68° 71% 74° 77% 68° 69% 2.6 s"
}

test "a faster load replaces the record, and so does a slower one on another layout" {
  tab = open_tab("/")
  build(tab, belled())
  give_orders(tab, belled_plan(osberts_strength: 70))
  _ = play(tab)
  expect record(tab) == "Your record is 56.40 s"
  set_aim(tab, "Osbert", 68, 69)
  _ = play(tab)
  expect record(tab) == "Your record is 56.38 s"
  tab.click("Remove the bell")
  tab.type("Pace", "27")
  _ = play(tab)
  expect record(tab) == "Your record is 58.28 s"
}

test "going back to the record keeps the trails, chart and table, unless the layout changes" {
  tab = open_with_record()
  tab.type("Pace", "17")
  expect play(tab).starts_with("17 of 20 ")
  left = [".trail", ".climb", ".drops"]
  before = left.map(part => tab.count(css(part)))
  tab.click("Back to my record")
  expect orders(tab) == "68° 73% 67° 72% 1.8 s" and tab.count(css(".outcome")) == 0
  expect left.map(part => tab.count(css(part))) == before and before.all(count => count > 0)
  expect tab.has_text(css("figcaption"), "That was before your latest change.")
  expect drop_rows(tab).map(row => row.brick) == [7, 14, 20]
  expect drop_rows(tab).all(row => row.cause == "Still turning")

  tab.click("Add Maud")
  _ = play(tab)
  expect left.all(part => tab.count(css(part)) > 0)
  tab.click("Back to my record")
  expect left.all(part => tab.count(css(part)) == 0)
}

fn note(tab: BrowserTab) -> Text { tab.texts(css("#copy-note"))[0] }

fn is_marked(tab: BrowserTab) -> Bool { tab.attribute(mortar_field, "aria-invalid") == "true" }

test "the card's note and the field's mark follow the time, the layout and the record" {
  tab = open_with_record()
  too_early = "No link can be copied if the mortar sets before your own load ends. Choose 39 s or more, or leave it empty."
  set_number(tab, mortar_field, 38)
  expect is_marked(tab) and note(tab) == too_early
  tab.click("Add Maud")
  expect not is_marked(tab) and tab.is_disabled("Copy a challenge")
  expect note(tab)
    == "A challenge needs your record's layout. Go back to that, or lay all twenty on this one."
  tab.click("Back to my record")
  expect is_marked(tab) and note(tab) == too_early

  set_number(tab, mortar_field, 45)
  expect copies(tab, porch_at(45)) and note(tab) == "Copied. Send the link to a friend."
  set_aim(tab, "Hob", 67, 73)
  expect play(tab) == "20 of 20 laid in 38.86 s" and record(tab) == "Your record is 38.86 s"
  expect note(tab) == "Whoever opens the link has to lay all twenty in 45 s for three stars."
}
