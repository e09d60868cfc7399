import test_tabs { css, open_tab }
import ../fixtures/layouts { spire_by_hand, tallest, tallest_plan }
import ../fixtures/plans { solution }
import ../fixtures/player {
  build, counts, drop_rows, give_orders, open_yard, orders, place, play, set_aim, set_number,
  set_step, steps,
}

with test_tabs

test "masons keep their steps and aims as others come, go and change places" {
  tab = open_yard()
  expect steps(tab) == "Agnes 280/220, Hugh 270/220"
  give_orders(tab, solution(:porch))
  tab.click("Add Maud")
  expect steps(tab) == "Agnes 280/220, Maud 280/220, Hugh 270/220"
  expect orders(tab) == "68° 73% 67° 72% 60° 56% 1.8 s" and not tab.is_visible("Add Maud")

  set_step(tab, "Maud", 301, 102)
  set_aim(tab, "Maud", 41, 42)
  tab.press_in(css(".chain li:last-child button:first-child"), "space")
  tab.press("left")
  tab.press("space")
  expect steps(tab) == "Maud 301/102, Agnes 280/220, Hugh 270/220"
  expect orders(tab) == "68° 73% 41° 42% 67° 72% 1.8 s"

  tab.click("Remove Maud")
  expect steps(tab) == "Agnes 280/220, Hugh 270/220" and orders(tab) == "68° 73% 67° 72% 1.8 s"
  tab.click("Add Maud")
  expect steps(tab).contains("Maud 280/220") and orders(tab) == "68° 73% 67° 72% 60° 56% 1.8 s"
}

test "changing a step carries the later masons along" {
  tab = open_yard()
  set_step(tab, "Agnes", 400, 0)
  expect place(tab, ".mason.worker-agnes") == (400.0, 0.0)
  expect place(tab, ".mason.worker-hugh") == (670.0, -220.0)
}

test "there's room for three timbers and one bell, and each can be taken away" {
  tab = open_yard()
  for _ in 0..3 { tab.click("Add a timber") }
  tab.click("Add the bell")
  expect tab.count(css(".beam")) == 3 and tab.count(css(".bell")) == 1
  expect not tab.is_visible("Add a timber") and not tab.is_visible("Add the bell")
  set_number(tab, "Timber 3 width", 77)
  tab.click("Remove Timber 2")
  tab.click("Remove the bell")
  expect tab.value("Timber 2 width") == "77" and tab.value("Timber 1 width") == "120"
  expect tab.count(css(".beam")) == 2 and tab.count(css(".bell")) == 0
  expect tab.is_visible("Add a timber") and tab.is_visible("Add the bell")
}

test "changing the layout calls off the load, and clears its trails, chart and table" {
  tab = open_yard()
  tab.click("Skip to the end")
  tab.click("Watch brick 9")
  set_number(tab, "Hugh's step up", 220)
  left = [".trail", ".climb", ".drops"]
  expect tab.is_visible("Pause") and left.all(part => tab.count(css(part)) > 0)
  match each(0..3) {
    0 => set_number(tab, "Hugh's step up", 221)
    1 => tab.click("Remove Agnes")
    else => tab.click("Add the bell")
  }

  expect counts(tab) == [20, 0, 0, 0, 0] and tab.is_visible("Start the load")
  expect left.all(part => tab.count(css(part)) == 0)
}

test "the spire can be built by hand, and outlasts a reload" {
  tab = open_tab("/")
  build(tab, spire_by_hand())
  give_orders(tab, solution(:spire))
  tab.reload()
  expect play(tab) == "20 of 20 laid in 56.76 s"
  expect tab.count(css(".beam[x='135'][y='-265'][width='25'][height='175']")) == 1
}

test "the last brick from the tallest scaffold has landed when the picture stops" {
  tab = open_tab("/")
  build(tab, tallest())
  give_orders(tab, tallest_plan())
  expect play(tab) == "20 of 20 laid in 69.54 s"
  set_aim(tab, "Osbert", 65, 100)
  expect play(tab) == "0 of 20 laid in 68.62 s"
  expect tab.texts(css(".total")) == ["Too low ×20"] and tab.count(css(".falling")) == 0
  last = drop_rows(tab).last() else panic("no brick was dropped")
  expect (last.brick, last.time, last.throw, last.cause)
    == (20, "68.7 s", "Osbert to Hugh", "Too low")
}

test "only the card of a thrower who has no lasting aim says so" {
  tab = open_yard()
  expect tab.count(css(".doomed")) == 0
  set_step(tab, "Hugh", 400, 0)
  expect tab.count(css(".doomed")) == 1
  expect tab.has_text(css(".crew .worker-agnes"), "No aim lasts the load")
  tab.click("Remove Agnes")
  set_step(tab, "Hugh", 317, 200)
  expect tab.count(css(".doomed")) == 0
  set_step(tab, "Hugh", 318, 200)
  expect tab.has_text(css(".crew .worker-hob"), "No aim lasts the load")
}
