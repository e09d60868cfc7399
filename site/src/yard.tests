import test_tabs { css, open_tab }
import ./fixtures/plans { solution }
import ./fixtures/player { choose, crew, give_orders, orders, play }
import ./fixtures/saves { jobs_key }

with test_tabs

test "the yard begins as the porch, and has no stars and no mortar" {
  tab = open_tab("/")
  expect tab.count(css(".goals")) == 1 and tab.count(css(".mortar")) == 1
  expect tab.has_text(css(".legend"), "Mortar")
  choose(tab, :yard)
  expect crew(tab) == ["Hob", "Agnes", "Hugh"] and orders(tab) == "70° 74% 60° 56% 2.4 s"
  give_orders(tab, solution(:porch))
  expect play(tab) == "20 of 20 laid in 38.88 s"
  expect tab.texts(css(".outcome p"))
    == ["Not a brick lost. Agnes is the slowest, at 1.74 s a brick.", "That's your record."]
  expect tab.count(css(".goals")) == 0 and tab.count(css(".mortar")) == 0
  expect not tab.has_text(css(".legend"), "Mortar") and tab.count(css(".earned")) == 0
  tab.click("Add Maud")
  tab.click("Back to my record")
  expect tab.stored(:local, jobs_key) is none
  choose(tab, :porch)
  expect orders(tab) == "70° 74% 60° 56% 2.4 s"
}
