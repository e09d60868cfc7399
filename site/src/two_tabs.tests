// What two tabs of one browser share, and what each keeps to itself.
import random
import test_tabs { css, open_tab }
import ./fixtures/challenges { address_of, belled_at, porch_at }
import ./fixtures/friend { get_stuck, open_as_friend, result_of, sets_at }
import ./fixtures/layouts { belled, belled_plan }
import ./fixtures/plans { solution }
import ./fixtures/player {
  choose, crew, give_orders, open_quietly, orders, play, set_aim, solve, stars_shown, steps,
}
import ./rules/scaffold { Plan }

with test_tabs

test "two tabs keep each other's stars, and neither disturbs the other's load" {
  (one, other) = (open_quietly(), open_tab("/"))
  one.set_frame_rate(8)
  solve(one, :porch)
  one.click("Start the load")
  set_aim(other, "Hob", 30, 30)
  solve(other, :nave)
  other.click("Skip to the end")
  expect one.is_visible("Pause") and one.value("Hob's angle") == "68"
  one.click("Skip to the end")
  for tab in [one, other] {
    expect stars_shown(tab, :porch) == 3 and stars_shown(tab, :nave) == 3
  }
}

test "two tabs on one job each keep their own plan, and the last to change it is saved" {
  (one, other) = (open_tab("/"), open_tab("/"))
  set_aim(one, "Hob", 40, 41)
  set_aim(other, "Agnes", 50, 51)
  expect one.value("Hob's angle") == "40" and one.value("Agnes's angle") == "60"
  one.reload()
  expect one.value("Hob's angle") == "70" and one.value("Agnes's angle") == "50"
}

test "two tabs in the yard keep their own layouts and loads, and share the faster record" {
  (one, other) = (open_quietly(), open_tab("/"))
  for tab in [one, other] {
    choose(tab, :yard)
    give_orders(tab, solution(:porch))
  }

  one.type("Pace", "20")
  one.click("Start the load")
  _ = play(other)
  other.click("Add Wat")
  expect one.is_visible("Pause") and steps(one) == "Agnes 280/220, Hugh 270/220"
  expect play(one) == "20 of 20 laid in 42.68 s"
  expect one.texts(css(".record h2")) == ["Your record is 38.88 s"]
  one.reload()
  expect steps(one).contains("Wat") and orders(one) == "68° 73% 67° 72% 60° 56% 1.8 s"
}

test "a tab that's still on the last challenge earns nothing on the new one" {
  stale = open_as_friend(belled_at(none))
  fresh = open_tab(address_of(belled(), belled_plan(osberts_strength: 70)), browser: "friend")
  give_orders(stale, belled_plan())
  expect play(stale) == "20 of 20 laid in 56.38 s ★★★"
  fresh.reload()
  expect stars_shown(fresh, :challenge) == 0 and orders(fresh) == "60° 56% 60° 56% 60° 56% 2.4 s"
  expect fresh.is_visible("Lay all 20 in 56.40 s, before the mortar sets")
}

test "every tab on a challenge goes by the time last opened, and keeps its load" {
  first = get_stuck()
  second = open_tab(porch_at(45), browser: "friend")
  expect sets_at(first, "45.00 s") and stars_shown(first, :challenge) == 3
  expect first.count(css(".outcome .earned")) == 3

  // What the first tab saves doesn't bring back the time that it opened.
  expect result_of(first, Plan { ..solution(:porch), pace: 20 }) == "20 of 20 laid in 42.68 s ★★★"
  second.reload()
  expect sets_at(second, "45.00 s") and second.is_visible("Your best is 20 laid in 42.68 s.")

  first.visit(porch_at(40))
  expect first.count(css(".outcome .earned")) == 2
  expect sets_at(second, "40.00 s") and stars_shown(second, :challenge) == 2
  second.visit(belled_at(60))
  expect sets_at(first, "40.00 s") and crew(first) == ["Hob", "Agnes", "Hugh"]
}

test "a link that brings back the challenge on show keeps that tab's plan" {
  first = open_tab(porch_at(45))
  give_orders(first, Plan { ..solution(:porch), pace: 21 })
  _ = open_tab(belled_at(none))
  first.visit(porch_at(50))
  is_played = each(false, true)
  if is_played { expect play(first) == "20 of 20 laid in 44.58 s ★★★" }
  first.reload()
  expect orders(first) == "68° 73% 67° 72% 2.1 s" and sets_at(first, "50.00 s")
  expect stars_shown(first, :challenge) == if is_played { 3 } else { 0 }
}

test "a challenge that another tab brings back starts afresh, until the first tab's next change" {
  first = open_tab(porch_at(45))
  give_orders(first, Plan { ..solution(:porch), pace: 21 })
  second = open_tab(belled_at(none))
  second.visit(porch_at(50))
  expect orders(second) == "60° 56% 60° 56% 2.4 s"
  second.reload()
  expect orders(second) == "60° 56% 60° 56% 2.4 s"
  expect orders(first) == "68° 73% 67° 72% 2.1 s" and sets_at(first, "50.00 s")
  first.click("Raise Pace")
  second.reload()
  expect orders(second) == "68° 73% 67° 72% 2.2 s"
}

test "a plan comes back with its link, but not a best from before, nor over a later plan" {
  first = get_stuck()
  second = open_tab(belled_at(none), browser: "friend")
  first.visit(porch_at(40))
  second.reload()
  expect orders(second) == "68° 73% 67° 72% 2.1 s" and stars_shown(second, :challenge) == 0

  second.click("Raise Pace")
  first.visit(porch_at(45))
  expect orders(first) == "68° 73% 67° 72% 2.1 s"
  first.reload()
  expect orders(first) == "68° 73% 67° 72% 2.2 s"
}

test "a reload comes back to the link last opened, though its tab was already showing it" {
  first = open_tab(porch_at(45))
  choose(open_tab("/"), :nave)
  first.visit(porch_at(45))
  first.reload()
  expect sets_at(first, "45.00 s")
}

type Deed = open_porch | open_porch_later | open_belled | nudge | go_to_nave

test "whatever two tabs have done, the next visit finds the link last opened, and its plan" {
  set_time_limit(120s)
  var draws = random.new(u64(each(0..5)))
  tabs = [open_tab("/"), open_tab("/")]

  // The crew of the challenge that's kept, and the last plan that anyone made for it.
  var kept = List<Text>(), made: Text? = none
  for _ in 0..30 {
    (tab, deed) = (tabs[draws.below(2)], Deed.all[draws.below(Deed.all.size)])
    match deed {
      :open_porch => tab.visit(porch_at(45))
      :open_porch_later => tab.visit(porch_at(50))
      :open_belled => tab.visit(belled_at(none))
      :nudge => tab.click("Raise Hob's angle")
      :go_to_nave => choose(tab, :nave)
    }

    if not tab.has_text(css("[aria-selected=true]"), "Challenge") { continue }
    if deed == :nudge {
      if crew(tab) == kept { made = orders(tab) }
      continue
    }

    if crew(tab) != kept { (kept, made) = (crew(tab), none) }
    if made is none and tab.value("Hob's angle") != "60" { made = orders(tab) }
    next = open_tab("/")
    expect next.has_text(css("[aria-selected=true]"), "Challenge") and crew(next) == kept
    expect orders(next) == (made else orders(tab))
    next.close()
  }
}
