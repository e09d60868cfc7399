// Copying a challenge's link, opening it, and refusing a bad one.
import codec
import json
import test_tabs { BrowserTab, css, open_tab }
import ./fixtures/challenges { belled_at, forged, porch_at }
import ./fixtures/friend { open_as_friend, sets_at }
import ./fixtures/layouts { belled, belled_plan }
import ./fixtures/plans { solution }
import ./fixtures/player {
  build, choose, crew, give_orders, orders, play, set_aim, stars_shown, steps,
}
import ./fixtures/saves { jobs_key, porch_won_save }
import ./rules/layout { Layout }
import ./rules/record { Design }

with test_tabs

fn win_belled() -> BrowserTab {
  tab = open_as_friend(belled_at(none))
  give_orders(tab, belled_plan())
  _ = play(tab)
  expect stars_shown(tab, :challenge) == 3
  tab
}

test "the link that's copied carries the record, whatever the plan has become since" {
  tab = open_tab("/")
  expect tab.count(css("[role=tab]")) == 6
  build(tab, belled())
  give_orders(tab, belled_plan())
  _ = play(tab)
  set_aim(tab, "Hob", 30, 30)
  tab.click("Copy a challenge")
  link = tab.copied() else panic("nothing was copied")
  expect link.starts_with("http") and link.ends_with(belled_at(none))
  expect tab.is_visible("Copied. Send the link to a friend.")
}

test "a challenge starts from scratch, and its mortar sets at the maker's very tick" {
  address = belled_at(none)
  tab = open_as_friend(address)
  expect tab.has_text(css("[aria-selected=true]"), "Challenge") and tab.address() == "/"
  expect crew(tab) == ["Hob", "Maud", "Osbert", "Hugh"] and tab.count(css(".bell")) == 1
  expect [".builder", ".step", ".grip", ".record"].all(part => tab.count(css(part)) == 0)
  expect orders(tab) == "60° 56% 60° 56% 60° 56% 2.4 s"
  expect tab.is_visible("Lay all 20 in 56.38 s, before the mortar sets")
  expect tab.has_text(css(".legend"), "Mortar sets, at 56.38 s")
  expect play(tab).starts_with("0 of 20 ")

  give_orders(tab, belled_plan(osberts_strength: 70))
  expect play(tab) == "20 of 20 laid in 56.40 s ★★★" and tab.count(css(".outcome .earned")) == 2
  expect tab.has_text(css(".outcome"), "The mortar set at 56.38 s,")
    and stars_shown(tab, :challenge) == 2
  set_aim(tab, "Osbert", 68, 69)
  expect play(tab) == "20 of 20 laid in 56.38 s ★★★" and tab.count(css(".outcome .earned")) == 3
  expect tab.stored(:local, jobs_key) == porch_won_save

  choose(tab, :porch)
  expect orders(tab) == "68° 73% 67° 72% 1.8 s"
    and tab.count(css("[aria-selected=true] .earned")) == 3
  choose(tab, :yard)
  expect steps(tab) == "Agnes 280/220, Hugh 270/220" and orders(tab) == "70° 74% 60° 56% 2.4 s"
  expect tab.is_visible("No record yet")

  tab.visit(address)
  tab.reload()
  expect stars_shown(tab, :challenge) == 3 and orders(tab) == "68° 71% 74° 77% 68° 69% 2.6 s"
  expect tab.is_visible("Your best is 20 laid in 56.38 s.")
}

test "a bad link is refused and changes nothing, and a different challenge replaces the last" {
  tab = win_belled()
  choose(tab, :porch)
  whole = forged("", "")
  for (data, reason) in [
    (whole[..whole.size / 2], "can't be read"),
    (forged(`"pace":26`, `"pace":24`)[..], "doesn't lay all twenty"),
    (forged(`"right":260`, `"right":401`)[..], "breaks one of the yard's limits"),
    (forged(`"osbert"`, `"maud"`)[..], "breaks one of the yard's limits"),
    ("%ff%", "can't be read"),
  ] {
    tab.visit("/#challenge={data}")
    expect tab.has_text(css("[role=alert]"), reason) and stars_shown(tab, :challenge) == 3
    expect tab.has_text(css("[aria-selected=true]"), "Porch")
  }

  tab.visit(porch_at(none))
  expect crew(tab) == ["Hob", "Agnes", "Hugh"] and orders(tab) == "60° 56% 60° 56% 2.4 s"
  expect stars_shown(tab, :challenge) == 0 and tab.count(css(".alert")) == 0
  expect tab.is_visible("Lay all 20 in 38.88 s, before the mortar sets")
}

test "a bad link makes no tab, and its message can be put away" {
  tab = open_tab("/#challenge=")
  expect tab.count(css("[role=tab]")) == 6 and tab.count(css(".alert")) == 1
  tab.click("Dismiss")
  expect tab.count(css(".alert")) == 0
}

test "a link with a bad time is refused, and the kept time stays" {
  tab = open_tab(porch_at(120))
  design = json.encode(Design { layout: Layout.starting(), plan: solution(:porch) })
  for (time, reason) in [
    ("121", "breaks one of the yard's limits"),
    ("45.5", "breaks one of the yard's limits"),
    ("38", "mortar sets before its own plan can finish"),
  ] {
    text = design.replace(`"plan":`, `"mortar_seconds":` + time + `,"plan":`)
    tab.visit("/#challenge={codec.base64_url(text)}")
    expect tab.has_text(css("[role=alert]"), reason) and sets_at(tab, "120.00 s")
    tab.reload()
    expect sets_at(tab, "120.00 s") and tab.attribute(css(".mortar"), "d") == "M6000 0v120"
  }
}
