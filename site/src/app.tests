import test_tabs { css, open_tab }
import ./player { choose }

with test_tabs

test "each job has its own scaffold and hazards" {
  tab = open_tab("/")
  expect tab.count(css(".plank")) == 1 and tab.count(css(".beam")) == 0
  choose(tab, :spire)
  expect tab.count(css(".plank")) == 4
  expect tab.count(css(".beam")) == 2 and tab.count(css(".bell")) == 1
}
