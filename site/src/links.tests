import codec
import json
import random
import test_tabs { BrowserTab, css, open_blank_tab, open_tab }
import ./fixtures/challenges { address_of, belled_at, forged, porch_at }
import ./fixtures/friend { get_stuck, open_as_friend, result_of, sets_at }
import ./fixtures/layouts { belled, belled_plan }
import ./fixtures/plans { plan_of, solution }
import ./fixtures/player {
  build, choose, crew, give_orders, orders, play, set_aim, stars_shown, steps,
}
import ./fixtures/saves { jobs_key, porch_won_save }
import ./rules/layout { Layout }
import ./rules/record { Design }
import ./rules/scaffold { Plan }

with test_tabs

fn win_belled() -> BrowserTab {
  tab = open_as_friend(belled_at(none))
  give_orders(tab, belled_plan())
  _ = play(tab)
  expect stars_shown(tab, :challenge) == 3
  tab
}

test "the link that's copied carries the record, whatever the plan has become since" {
  tab = open_tab("/")
  expect tab.count(css("[role=tab]")) == 6
  build(tab, belled())
  give_orders(tab, belled_plan())
  _ = play(tab)
  set_aim(tab, "Hob", 30, 30)
  tab.click("Copy a challenge")
  link = tab.copied() else panic("nothing was copied")
  expect link.starts_with("http") and link.ends_with(belled_at(none))
  expect tab.is_visible("Copied. Send the link to a friend.")
}

test "a challenge starts from scratch, and its mortar sets at the maker's very tick" {
  address = belled_at(none)
  tab = open_as_friend(address)
  expect tab.has_text(css("[aria-selected=true]"), "Challenge") and tab.address() == "/"
  expect crew(tab) == ["Hob", "Maud", "Osbert", "Hugh"] and tab.count(css(".bell")) == 1
  expect [".builder", ".step", ".grip", ".record"].all(part => tab.count(css(part)) == 0)
  expect orders(tab) == "60° 56% 60° 56% 60° 56% 2.4 s"
  expect tab.is_visible("Lay all 20 in 56.38 s, before the mortar sets")
  expect tab.has_text(css(".legend"), "Mortar sets, at 56.38 s")
  expect play(tab).starts_with("0 of 20 ")

  give_orders(tab, belled_plan(osberts_strength: 70))
  expect play(tab) == "20 of 20 laid in 56.40 s ★★★" and tab.count(css(".outcome .earned")) == 2
  expect tab.has_text(css(".outcome"), "The mortar set at 56.38 s,")
    and stars_shown(tab, :challenge) == 2
  set_aim(tab, "Osbert", 68, 69)
  expect play(tab) == "20 of 20 laid in 56.38 s ★★★" and tab.count(css(".outcome .earned")) == 3
  expect tab.stored(:local, jobs_key) == porch_won_save

  choose(tab, :porch)
  expect orders(tab) == "68° 73% 67° 72% 1.8 s"
    and tab.count(css("[aria-selected=true] .earned")) == 3
  choose(tab, :yard)
  expect steps(tab) == "Agnes 280/220, Hugh 270/220" and orders(tab) == "70° 74% 60° 56% 2.4 s"
  expect tab.is_visible("No record yet")

  tab.visit(address)
  tab.reload()
  expect stars_shown(tab, :challenge) == 3 and orders(tab) == "68° 71% 74° 77% 68° 69% 2.6 s"
  expect tab.is_visible("Your best is 20 laid in 56.38 s.")
}

test "a bad link is refused and changes nothing, and a different challenge replaces the last" {
  tab = win_belled()
  choose(tab, :porch)
  whole = forged("", "")
  for (data, reason) in [
    (whole[..whole.size / 2], "can't be read"),
    (forged(`"pace":26`, `"pace":24`)[..], "doesn't lay all twenty"),
    (forged(`"right":260`, `"right":401`)[..], "breaks one of the yard's limits"),
    (forged(`"osbert"`, `"maud"`)[..], "breaks one of the yard's limits"),
    ("%ff%", "can't be read"),
  ] {
    tab.visit("/#challenge={data}")
    expect tab.has_text(css("[role=alert]"), reason) and stars_shown(tab, :challenge) == 3
    expect tab.has_text(css("[aria-selected=true]"), "Porch")
  }

  tab.visit(porch_at(none))
  expect crew(tab) == ["Hob", "Agnes", "Hugh"] and orders(tab) == "60° 56% 60° 56% 2.4 s"
  expect stars_shown(tab, :challenge) == 0 and tab.count(css(".alert")) == 0
  expect tab.is_visible("Lay all 20 in 38.88 s, before the mortar sets")
}

test "a bad link makes no tab, and its message can be put away" {
  tab = open_tab("/#challenge=")
  expect tab.count(css("[role=tab]")) == 6 and tab.count(css(".alert")) == 1
  tab.click("Dismiss")
  expect tab.count(css(".alert")) == 0
}

test "a challenge's stars don't count toward the fifteen" {
  bests =
    ["nave", "transept", "belfry", "spire"].map(job => `"` + job + `":{"laid":20,"ticks":1000}`)
  tab = open_blank_tab()
  tab.store(:local, jobs_key, `{"bests":{` + bests.join(",") + "}}")
  tab.visit(porch_at(none))
  give_orders(tab, solution(:porch))
  _ = play(tab)
  expect tab.count(css("[role=tab] .earned")) == 15
  expect not tab.has_text(css("main"), "Fifteen stars.") and not tab.is_visible("On to the nave")
}

test "a challenge's best has the most bricks, in the least time, and outlasts a reload" {
  tab = open_tab(porch_at(45))
  expect play(tab).starts_with("0 of 20 ") and tab.count(css(".best")) == 0
  for (hobs_aim, best, stars) in [
    ((71, 69), "Your best is 11 laid in 47.42 s.", 0),
    ((74, 71), "Your best is 12 laid in 47.58 s.", 1),
    ((70, 69), "Your best is 12 laid in 47.40 s.", 1),
    ((74, 71), "Your best is 12 laid in 47.40 s.", 1),
  ] {
    give_orders(tab, plan_of([hobs_aim, (67, 72)], 24))
    _ = play(tab)
    expect tab.texts(css(".best")) == [best] and stars_shown(tab, :challenge) == stars
  }

  tab.reload()
  expect tab.texts(css(".best")) == ["Your best is 12 laid in 47.40 s."]
}

test "a tab that's still on the last challenge earns nothing on the new one" {
  stale = open_as_friend(belled_at(none))
  fresh = open_tab(address_of(belled(), belled_plan(osberts_strength: 70)), browser: "friend")
  give_orders(stale, belled_plan())
  expect play(stale) == "20 of 20 laid in 56.38 s ★★★"
  fresh.reload()
  expect stars_shown(fresh, :challenge) == 0 and orders(fresh) == "60° 56% 60° 56% 60° 56% 2.4 s"
  expect fresh.is_visible("Lay all 20 in 56.40 s, before the mortar sets")
}

test "with no time chosen, the friend has to match the maker's" {
  tab = open_tab(porch_at(none))
  expect sets_at(tab, "38.88 s") and tab.has_text(css(".brief"), "the very moment")
  expect result_of(tab, plan_of([(69, 71), (69, 71)], 18)) == "20 of 20 laid in 39.00 s ★★"
}

test "the stars, goals, chart and advice go by a chosen time, and its very tick is in time" {
  tab = open_tab(porch_at(39))
  expect sets_at(tab, "39.00 s") and tab.attribute(css(".mortar"), "d") == "M1950 0v120"
  expect tab.has_text(css(".brief"), "They chose when the mortar sets")
  expect result_of(tab, plan_of([(68, 77), (69, 75)], 18)) == "20 of 20 laid in 39.02 s ★★"
  expect tab.has_text(css(".outcome"), "The mortar set at 39.00 s,")
  expect result_of(tab, plan_of([(68, 77), (68, 75)], 18)) == "20 of 20 laid in 39.00 s ★★★"
}

test "another time keeps the plan and the best, whose stars are counted again, up or down" {
  tab = get_stuck()
  for (address, time, stars) in [
    (porch_at(45), "45.00 s", 3), (porch_at(40), "40.00 s", 2), (porch_at(120), "120.00 s", 3),
    (porch_at(none), "38.88 s", 2),
  ] {
    tab.visit(address)
    for _ in 0..2 {
      expect sets_at(tab, time) and stars_shown(tab, :challenge) == stars
      expect orders(tab) == "68° 73% 67° 72% 2.1 s"
      expect tab.is_visible("Your best is 20 laid in 44.58 s.")
      tab.reload()
    }
  }

  expect tab.stored(:local, jobs_key) == porch_won_save
}

test "every tab on a challenge goes by the time last opened, and keeps its load" {
  first = get_stuck()
  second = open_tab(porch_at(45), browser: "friend")
  expect sets_at(first, "45.00 s") and stars_shown(first, :challenge) == 3
  expect first.count(css(".outcome .earned")) == 3

  // What the first tab saves doesn't bring back the time that it opened.
  expect result_of(first, Plan { ..solution(:porch), pace: 20 }) == "20 of 20 laid in 42.68 s ★★★"
  second.reload()
  expect sets_at(second, "45.00 s") and second.is_visible("Your best is 20 laid in 42.68 s.")

  first.visit(porch_at(40))
  expect first.count(css(".outcome .earned")) == 2
  expect sets_at(second, "40.00 s") and stars_shown(second, :challenge) == 2
  second.visit(belled_at(60))
  expect sets_at(first, "40.00 s") and crew(first) == ["Hob", "Agnes", "Hugh"]
}

test "another challenge starts afresh, with its own time" {
  tab = get_stuck()
  tab.visit(belled_at(60))
  expect stars_shown(tab, :challenge) == 0 and orders(tab) == "60° 56% 60° 56% 60° 56% 2.4 s"
  expect sets_at(tab, "60.00 s")
  expect result_of(tab, belled_plan(osberts_strength: 70)) == "20 of 20 laid in 56.40 s ★★★"
}

test "a link that brings back the challenge on show keeps that tab's plan" {
  first = open_tab(porch_at(45))
  give_orders(first, Plan { ..solution(:porch), pace: 21 })
  _ = open_tab(belled_at(none))
  first.visit(porch_at(50))
  is_played = each(false, true)
  if is_played { expect play(first) == "20 of 20 laid in 44.58 s ★★★" }
  first.reload()
  expect orders(first) == "68° 73% 67° 72% 2.1 s" and sets_at(first, "50.00 s")
  expect stars_shown(first, :challenge) == if is_played { 3 } else { 0 }
}

test "a challenge that another tab brings back starts afresh, until the first tab's next change" {
  first = open_tab(porch_at(45))
  give_orders(first, Plan { ..solution(:porch), pace: 21 })
  second = open_tab(belled_at(none))
  second.visit(porch_at(50))
  expect orders(second) == "60° 56% 60° 56% 2.4 s"
  second.reload()
  expect orders(second) == "60° 56% 60° 56% 2.4 s"
  expect orders(first) == "68° 73% 67° 72% 2.1 s" and sets_at(first, "50.00 s")
  first.click("Raise Pace")
  second.reload()
  expect orders(second) == "68° 73% 67° 72% 2.2 s"
}

test "a plan comes back with its link, but not a best from before, nor over a later plan" {
  first = get_stuck()
  second = open_tab(belled_at(none), browser: "friend")
  first.visit(porch_at(40))
  second.reload()
  expect orders(second) == "68° 73% 67° 72% 2.1 s" and stars_shown(second, :challenge) == 0

  second.click("Raise Pace")
  first.visit(porch_at(45))
  expect orders(first) == "68° 73% 67° 72% 2.1 s"
  first.reload()
  expect orders(first) == "68° 73% 67° 72% 2.2 s"
}

test "a reload comes back to the link last opened, though its tab was already showing it" {
  first = open_tab(porch_at(45))
  choose(open_tab("/"), :nave)
  first.visit(porch_at(45))
  first.reload()
  expect sets_at(first, "45.00 s")
}

type Deed = open_porch | open_porch_later | open_belled | nudge | go_to_nave

test "whatever two tabs have done, the next visit finds the link last opened, and its plan" {
  set_time_limit(120s)
  var draws = random.new(u64(each(0..5)))
  tabs = [open_tab("/"), open_tab("/")]

  // The crew of the challenge that's kept, and the last plan that anyone made for it.
  var kept = List<Text>(), made: Text? = none
  for _ in 0..30 {
    (tab, deed) = (tabs[draws.below(2)], Deed.all[draws.below(Deed.all.size)])
    match deed {
      :open_porch => tab.visit(porch_at(45))
      :open_porch_later => tab.visit(porch_at(50))
      :open_belled => tab.visit(belled_at(none))
      :nudge => tab.click("Raise Hob's angle")
      :go_to_nave => choose(tab, :nave)
    }

    if not tab.has_text(css("[aria-selected=true]"), "Challenge") { continue }
    if deed == :nudge {
      if crew(tab) == kept { made = orders(tab) }
      continue
    }

    if crew(tab) != kept { (kept, made) = (crew(tab), none) }
    if made is none and tab.value("Hob's angle") != "60" { made = orders(tab) }
    next = open_tab("/")
    expect next.has_text(css("[aria-selected=true]"), "Challenge") and crew(next) == kept
    expect orders(next) == (made else orders(tab))
    next.close()
  }
}

test "a link with a bad time is refused, and the kept time stays" {
  tab = open_tab(porch_at(120))
  design = json.encode(Design { layout: Layout.starting(), plan: solution(:porch) })
  for (time, reason) in [
    ("121", "breaks one of the yard's limits"),
    ("45.5", "breaks one of the yard's limits"),
    ("38", "mortar sets before its own plan can finish"),
  ] {
    text = design.replace(`"plan":`, `"mortar_seconds":` + time + `,"plan":`)
    tab.visit("/#challenge={codec.base64_url(text)}")
    expect tab.has_text(css("[role=alert]"), reason) and sets_at(tab, "120.00 s")
    tab.reload()
    expect sets_at(tab, "120.00 s") and tab.attribute(css(".mortar"), "d") == "M6000 0v120"
  }
}
