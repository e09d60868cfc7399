// When a challenge's mortar sets, from the maker's field to the friend's stars.
import test_tabs { css, open_tab }
import ./fixtures/challenges { belled_at, porch_at }
import ./fixtures/friend { get_stuck, result_of, sets_at }
import ./fixtures/layouts { belled, belled_plan }
import ./fixtures/plans { plan_of }
import ./fixtures/player {
  build, choose, copies, give_orders, mortar_field, open_with_record, orders, play, set_number,
  stars_shown,
}
import ./fixtures/saves { jobs_key, porch_won_save }

with test_tabs

test "the link carries the field's time, or none while it's empty" {
  tab = open_with_record()
  expect tab.value(mortar_field) == "" and tab.has_text(css("#copy-note"), "match your time")
  expect copies(tab, porch_at(none)) and tab.has_text(css("#copy-note"), "Copied.")
  set_number(tab, mortar_field, 39)
  expect tab.texts(css("#copy-note"))
    == ["Whoever opens the link has to lay all twenty in 39 s for three stars."]
  expect copies(tab, porch_at(39))

  // Going straight to the button is as good as Enter.
  tab.type(mortar_field, "45")
  expect copies(tab, porch_at(45))
  tab.type(mortar_field, "")
  expect copies(tab, porch_at(none))
  tab.reload()
  expect tab.value(mortar_field) == ""
}

test "one press of the mouse takes the new time and copies its link" {
  tab = open_with_record()
  tab.resize(1366, 768)
  set_number(tab, mortar_field, 38)
  tab.type(mortar_field, "45")
  tab.point_at(css(".sending button"), 20.0, 10.0)
  tab.pointer_down()
  tab.pointer_up()
  expect tab.copied()?.ends_with(porch_at(45)) == true
}

test "the time calls off no load, and gives the yard no mortar" {
  tab = open_with_record()
  tab.click("Start the load")
  set_number(tab, mortar_field, 30)
  expect tab.is_visible("Pause") and play(tab) == "20 of 20 laid in 38.88 s"
  expect tab.count(css(".mortar")) == 0 and tab.has_text(css(".outcome"), "Not a brick lost.")
}

test "the time outlasts a change of layout, plan and record, and a reload" {
  tab = open_with_record()
  set_number(tab, mortar_field, 60)
  build(tab, belled())
  give_orders(tab, belled_plan())
  expect play(tab) == "20 of 20 laid in 56.38 s"
  tab.reload()
  expect tab.value(mortar_field) == "60"
  expect copies(tab, belled_at(60))
}

test "a time that's earlier than the record stays in the field, and makes no link" {
  tab = open_with_record()
  set_number(tab, mortar_field, 38)
  tab.click("Copy a challenge")
  expect tab.copied() is none and tab.has_text(css("#copy-note"), "39 s or more")
  expect tab.is_focused(mortar_field) and tab.attribute(mortar_field, "aria-invalid") == "true"
  set_number(tab, mortar_field, 40)
  expect copies(tab, porch_at(40))

  build(tab, belled())
  give_orders(tab, belled_plan())
  _ = play(tab)
  tab.set_clipboard("untouched")
  tab.click("Copy a challenge")
  expect tab.value(mortar_field) == "40"
  expect tab.copied() == "untouched" and tab.has_text(css("#copy-note"), "57 s or more")
}

test "a challenge's time and the field leave each other alone" {
  tab = open_tab(porch_at(40))
  choose(tab, :yard)
  expect tab.value(mortar_field) == ""
  set_number(tab, mortar_field, 90)
  choose(tab, :challenge)
  expect tab.is_visible("Mortar sets, at 40.00 s")
  tab.visit(porch_at(45))
  choose(tab, :yard)
  expect tab.value(mortar_field) == "90"
}

test "with no time chosen, the friend has to match the maker's" {
  tab = open_tab(porch_at(none))
  expect sets_at(tab, "38.88 s") and tab.has_text(css(".brief"), "the very moment")
  expect result_of(tab, plan_of([(69, 71), (69, 71)], 18)) == "20 of 20 laid in 39.00 s ★★"
}

test "the stars, goals, chart and advice go by a chosen time, and its very tick is in time" {
  tab = open_tab(porch_at(39))
  expect sets_at(tab, "39.00 s") and tab.attribute(css(".mortar"), "d") == "M1950 0v120"
  expect tab.has_text(css(".brief"), "They chose when the mortar sets")
  expect result_of(tab, plan_of([(68, 77), (69, 75)], 18)) == "20 of 20 laid in 39.02 s ★★"
  expect tab.has_text(css(".outcome"), "The mortar set at 39.00 s,")
  expect result_of(tab, plan_of([(68, 77), (68, 75)], 18)) == "20 of 20 laid in 39.00 s ★★★"
}

test "another time keeps the plan and the best, whose stars are counted again, up or down" {
  tab = get_stuck()
  for (address, time, stars) in [
    (porch_at(45), "45.00 s", 3), (porch_at(40), "40.00 s", 2), (porch_at(120), "120.00 s", 3),
    (porch_at(none), "38.88 s", 2),
  ] {
    tab.visit(address)
    for _ in 0..2 {
      expect sets_at(tab, time) and stars_shown(tab, :challenge) == stars
      expect orders(tab) == "68° 73% 67° 72% 2.1 s"
      expect tab.is_visible("Your best is 20 laid in 44.58 s.")
      tab.reload()
    }
  }

  expect tab.stored(:local, jobs_key) == porch_won_save
}

test "another challenge starts afresh, with its own time" {
  tab = get_stuck()
  tab.visit(belled_at(60))
  expect stars_shown(tab, :challenge) == 0 and orders(tab) == "60° 56% 60° 56% 60° 56% 2.4 s"
  expect sets_at(tab, "60.00 s")
  expect result_of(tab, belled_plan(osberts_strength: 70)) == "20 of 20 laid in 56.40 s ★★★"
}
