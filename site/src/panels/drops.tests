import test_tabs { css, open_tab, wait }
import ../fixtures/layouts { layout_of }
import ../fixtures/plans { plan_of }
import ../fixtures/player { DropRow, build, drop_rows, give_orders, open_quietly, set_aim, solve }

with test_tabs

test "a miss is listed with how far off it was" {
  // The brick comes nearest after 0.6 s, at 22 cm short of Hugh's hands and 105 cm below them.
  // That's 107.7 cm away, and he reaches 42.
  tab = open_tab("/")
  expect tab.count(css(".drops")) == 0
  tab.click("Skip to the end")
  expect tab.count(css(".drops b")) == 20
  expect drop_rows(tab)[0] == DropRow {
    brick: 1,
    time: "3.4 s",
    throw: "Agnes to Hugh",
    cause: "Too low",
    how_close: "It missed the ring by 66 cm.",
  }
}

test "a fast brick is listed with its speed and the catcher's limit" {
  tab = open_tab("/")
  set_aim(tab, "Hob", 55, 80)
  tab.click("Skip to the end")
  first = drop_rows(tab)[0]
  expect (first.throw, first.cause) == ("Hob to Agnes", "Too fast")
  expect first.how_close == "It went by at 4.9 m/s, and Agnes takes 3.0."
}

test "a tired throw is listed with how much weaker it was" {
  tab = open_tab("/")
  set_aim(tab, "Hob", 70, 68)
  set_aim(tab, "Agnes", 70, 74)
  tab.click("Skip to the end")

  // The tenth throw is the first to pass outside Agnes's reach, by 1.3 cm.
  expect drop_rows(tab)[0] == DropRow {
    brick: 10,
    time: "23.5 s",
    throw: "Hob to Agnes",
    cause: "Thrower tired",
    how_close: "It was 3.6% weaker, and missed by 2 cm.",
  }
}

test "a jam is listed with how late the catcher was, and can be watched again" {
  tab = open_quietly()
  solve(tab, :nave)
  tab.type("Pace", "18")
  tab.click("Skip to the end")

  // From Wat's first throw, Osbert is busy until tick 34 + 118. The next is gone after 90 + 39.
  expect drop_rows(tab)[0] == DropRow {
    brick: 2,
    time: "5.9 s",
    throw: "Wat to Osbert",
    cause: "Still turning",
    how_close: "Osbert needed 0.46 s more after brick 1.",
  }

  // A replay is at the ordinary speed, whatever the load's was.
  tab.click("4×")
  tab.click("Watch brick 2")
  expect tab.attribute("1×", "aria-pressed") == "true"
  expect tab.is_visible("Pause") and tab.count(css(".total")) == 0
  wait(1500ms)
  expect tab.texts(css(".falling")) == ["Still turning"] and tab.count(css(".drops b")) == 10
  tab.type("Pace", "30")
  expect tab.is_disabled("Watch brick 2")
}

test "on a phone, even the wordiest drop takes three lines at most" {
  tab = open_tab("/")
  build(tab, layout_of([(:agnes, 280, 220), (:osbert, 280, 220), (:hugh, 280, 220)]))
  give_orders(tab, plan_of([(68, 73), (70, 72), (70, 74)], 40))
  tab.resize(each(390, 768), 800)
  tab.click("Skip to the end")
  last = drop_rows(tab).last() else panic("no brick was dropped")
  expect (last.throw, last.cause) == ("Agnes to Osbert", "Thrower tired")
  expect last.how_close == "It was 7.6% weaker. It went by at 2.6 m/s, and Osbert takes 2.4."

  // A line is 17.3 pixels, and a card has 14 more around its lines.
  expect tab.bounding_boxes(css(".drops tbody tr")).all(card => card.height < 3.5 * 17.3 + 14.0)
  expect not tab.overflows_horizontally(css(".drops tbody tr"))
}
