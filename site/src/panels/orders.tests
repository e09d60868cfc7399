import test_tabs { css, open_tab, wait }
import ../fixtures/player { counts, open_quietly, place, set_aim, solve }

with test_tabs

test "the crew's cards give their traits and their orders" {
  tab = open_tab("/")
  expect tab.texts(css(".crew .traits")) == [
    "Turns in 0.16 s · tires 0.4% a throw",
    "Turns in 0.40 s · takes 3.0 m/s · tires 0.4% a throw",
    "Turns in 0.44 s · takes 2.9 m/s",
  ]
  expect tab.texts(css(".dial b")) == ["70°", "74%", "60°", "56%", "2.4 s"]
}

test "the verdict and the band follow the sliders" {
  tab = open_tab("/")
  expect tab.texts(css(".crew .badge")) == ["Good while fresh", "Too low"]
  expect tab.count(css(".quiet")) == 2 and tab.count(css(".quiet.good")) == 1

  // At 8 m/s and 55°, a brick crosses at 4.6 m/s, so no part of its arc is quiet. It's last in
  // reach after 0.52 s, when it's still rising at 1.46 m/s, which makes 4.81 m/s in all.
  set_aim(tab, "Hob", 55, 80)
  set_aim(tab, "Agnes", 70, 74)
  expect tab.texts(css(".crew .badge")) == ["Too fast: 4.9 m/s", "Good while fresh"]
  expect tab.count(css(".quiet")) == 1
  set_aim(tab, "Hob", 84, 74)
  set_aim(tab, "Agnes", 72, 90)
  expect tab.texts(css(".crew .badge")) == ["Fell short", "Went over"]
}

test "the band covers just the ticks at which the brick is slow enough" {
  // Hob's brick crosses at 2.53 m/s, so Agnes can take it while it climbs or falls at under 1.61.
  // That's from the age 28 to 43, at 5.06 cm a tick from 40 cm.
  tab = open_tab("/")
  band = tab.attribute(css(".quiet.good"), "d") else panic("there's no band")
  expect band.starts_with("M181.7 -360.7L") and band.ends_with("L257.7 -360.6")
}

test "the verdict warns of a beam and of the bell" {
  tab = open_tab("/")
  solve(tab, :belfry)
  set_aim(tab, "Agnes", 70, 86)
  expect tab.texts(css(".crew .badge.warning")) == ["Mind the bell"]
  solve(tab, :transept)
  set_aim(tab, "Agnes", 45, 66)
  expect tab.texts(css(".crew .badge")) == ["Good while fresh", "Hit a beam", "Good while fresh"]
}

test "a ring is drawn at its catcher's hands, and is shut while they're busy" {
  tab = open_quietly()
  expect place(tab, ".ring[r='44']") == (240.0, -345.0) and tab.count(css(".ring.shut")) == 0
  tab.click("Start the load")
  wait(2s)
  expect place(tab, ".ring.shut") == (240.0, -345.0)

  // Agnes lets go at tick 142, and has turned back at 162.
  wait(2s)
  tab.type("Time in the load", "161")
  expect place(tab, ".ring.shut") == (240.0, -345.0)
  tab.type("Time in the load", "162")
  expect tab.count(css(".ring.shut")) == 0
}

test "the buttons step a dial, and stop at its ends" {
  tab = open_tab("/")
  tab.click("Raise Hob's angle")
  tab.click("Lower Agnes's strength")
  tab.type("Pace", "16")
  tab.click("Lower Pace")
  expect tab.texts(css(".dial b")) == ["71°", "74%", "60°", "55%", "1.5 s"]
  expect tab.is_disabled("Lower Pace")
}

test "a change of plan calls off the load, and the next one follows the new plan" {
  tab = open_quietly()
  tab.click("Start the load")
  wait(5s)
  set_aim(tab, "Agnes", 70, 74)
  wait(1s)
  expect counts(tab) == [20, 0, 0, 0, 0] and tab.is_visible("Start the load")
  tab.click("Skip to the end")
  expect counts(tab) == [0, 0, 0, 20, 0]
  expect tab.count(css(".brick.laid")) == 20 and tab.count(css(".pennant")) == 1
}
