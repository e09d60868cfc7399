import test_tabs { BrowserTab, css, open_blank_tab, open_tab }
import ./player { build, choose, crew, give_orders, go_to_yard, orders, play, set_aim, steps }
import ./rules/layout { Layout }
import ./rules/layouts { belled, belled_plan }
import ./rules/link { forged }
import ./rules/record { Design }
import ./rules/scaffold { Plan }
import ./rules/solutions { solution }

with test_tabs

const jobs_key = "bricks-up-the-scaffold"

// As the version before the yard wrote it.
const old_save = `{"job":"porch","plans":{"porch":{"aims":[{"angle":68,"strength":73},`
  + `{"angle":67,"strength":72}],"pace":18}},"bests":{"porch":{"laid":20,"ticks":1944}}}`

pub fn address_of(layout: Layout, plan: Plan) -> Text {
  record = Record.of(Design { layout, plan }) else panic("it didn't lay twenty")
  "/#challenge={link_data(record)}"
}

fn open_as_friend(address: Str) -> BrowserTab {
  tab = open_blank_tab(browser: "friend")
  tab.store(:local, jobs_key, old_save)
  tab.visit(address)
  tab
}

fn challenge_stars(tab: BrowserTab) -> Int { tab.count(css("[role=tab]:nth-of-type(7) .earned")) }

fn win_belled() -> BrowserTab {
  tab = open_as_friend(address_of(belled(), belled_plan()))
  give_orders(tab, belled_plan())
  _ = play(tab)
  expect challenge_stars(tab) == 3
  tab
}

test "the link that's copied carries the record, whatever the plan has become since" {
  tab = open_tab("/")
  expect tab.count(css("[role=tab]")) == 6
  build(tab, belled())
  give_orders(tab, belled_plan())
  _ = play(tab)
  set_aim(tab, "Hob", 30, 30)
  tab.click("Copy a challenge")
  link = tab.copied() else panic("nothing was copied")
  expect link.starts_with("http") and link.ends_with(address_of(belled(), belled_plan()))
  expect tab.is_visible("Copied. Send the link to a friend.")
}

test "a challenge starts from scratch, and its mortar sets at the maker's very tick" {
  address = address_of(belled(), belled_plan())
  tab = open_as_friend(address)
  expect tab.has_text(css("[aria-selected=true]"), "Challenge") and tab.address() == "/"
  expect crew(tab) == ["Hob", "Maud", "Osbert", "Hugh"] and tab.count(css(".bell")) == 1
  expect [".builder", ".step", ".grip", ".record"].all(part => tab.count(css(part)) == 0)
  expect orders(tab) == "60° 56% 60° 56% 60° 56% 2.4 s"
  expect tab.is_visible("Lay all 20 in 56.38 s, before the mortar sets")
  expect tab.has_text(css(".legend"), "Mortar sets, at 56.38 s")
  expect play(tab).starts_with("0 of 20 ")

  give_orders(tab, belled_plan(osberts_strength: 70))
  expect play(tab) == "20 of 20 laid in 56.40 s ★★★" and tab.count(css(".outcome .earned")) == 2
  expect tab.has_text(css(".outcome"), "The mortar set at 56.38 s,") and challenge_stars(tab) == 2
  set_aim(tab, "Osbert", 68, 69)
  expect play(tab) == "20 of 20 laid in 56.38 s ★★★" and tab.count(css(".outcome .earned")) == 3
  expect tab.stored(:local, jobs_key) == old_save

  choose(tab, :porch)
  expect orders(tab) == "68° 73% 67° 72% 1.8 s"
    and tab.count(css("[aria-selected=true] .earned")) == 3
  go_to_yard(tab)
  expect steps(tab) == "Agnes 280/220, Hugh 270/220" and orders(tab) == "70° 74% 60° 56% 2.4 s"
  expect tab.is_visible("No record yet")

  tab.visit(address)
  tab.reload()
  expect challenge_stars(tab) == 3 and orders(tab) == "68° 71% 74° 77% 68° 69% 2.6 s"
  expect tab.is_visible("Your best is 20 laid in 56.38 s.")
}

test "a bad link is refused and changes nothing, and a different challenge replaces the last" {
  tab = win_belled()
  choose(tab, :porch)
  whole = forged("", "")
  for (data, reason) in [
    (whole[..whole.size / 2], "can't be read"),
    (forged(`"pace":26`, `"pace":24`)[..], "doesn't lay all twenty"),
    (forged(`"right":260`, `"right":401`)[..], "breaks one of the yard's limits"),
    (forged(`"osbert"`, `"maud"`)[..], "breaks one of the yard's limits"),
    ("%ff%", "can't be read"),
  ] {
    tab.visit("/#challenge={data}")
    expect tab.has_text(css("[role=alert]"), reason) and challenge_stars(tab) == 3
    expect tab.has_text(css("[aria-selected=true]"), "Porch")
  }

  tab.visit(address_of(Layout.starting(), solution(:porch)))
  expect crew(tab) == ["Hob", "Agnes", "Hugh"] and orders(tab) == "60° 56% 60° 56% 2.4 s"
  expect challenge_stars(tab) == 0 and tab.count(css(".alert")) == 0
  expect tab.is_visible("Lay all 20 in 38.88 s, before the mortar sets")
}

test "a bad link makes no tab, and its message can be put away" {
  tab = open_tab("/#challenge=")
  expect tab.count(css("[role=tab]")) == 6 and tab.count(css(".alert")) == 1
  tab.click("Dismiss")
  expect tab.count(css(".alert")) == 0
}

test "a challenge's stars don't count toward the fifteen" {
  bests =
    ["nave", "transept", "belfry", "spire"].map(job => `"` + job + `":{"laid":20,"ticks":1000}`)
  tab = open_blank_tab()
  tab.store(:local, jobs_key, `{"bests":{` + bests.join(",") + "}}")
  tab.visit(address_of(Layout.starting(), solution(:porch)))
  give_orders(tab, solution(:porch))
  _ = play(tab)
  expect tab.count(css("[role=tab] .earned")) == 15
  expect not tab.has_text(css("main"), "Fifteen stars.") and not tab.is_visible("On to the nave")
}

test "a tab that's still on the last challenge earns nothing on the new one" {
  stale = open_as_friend(address_of(belled(), belled_plan()))
  fresh = open_tab(address_of(belled(), belled_plan(osberts_strength: 70)), browser: "friend")
  give_orders(stale, belled_plan())
  expect play(stale) == "20 of 20 laid in 56.38 s ★★★"
  fresh.reload()
  expect challenge_stars(fresh) == 0 and orders(fresh) == "60° 56% 60° 56% 60° 56% 2.4 s"
  expect fresh.is_visible("Lay all 20 in 56.40 s, before the mortar sets")
}

test "the yard and a challenge still work when nothing can be saved" {
  tab = open_blank_tab()
  tab.set_storage_full(true)
  tab.visit(address_of(belled(), belled_plan()))
  give_orders(tab, belled_plan())
  _ = play(tab)
  go_to_yard(tab)
  give_orders(tab, solution(:porch))
  _ = play(tab)
  expect challenge_stars(tab) == 3 and not tab.is_disabled("Copy a challenge")
}
