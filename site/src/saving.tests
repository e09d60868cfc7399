// What the page makes of a save that's partly damaged.
import test_tabs { BrowserTab, css, open_blank_tab }

with test_tabs

fn open_with(save: Str) -> BrowserTab {
  tab = open_blank_tab()
  tab.store(:local, "bricks-up-the-scaffold", save)
  tab.visit("/")
  tab
}

test "a saved pace that's out of range doesn't cost the player their stars" {
  plans = `{"porch":{"pace":14,"aims":[{"angle":68,"strength":73},{"angle":67,"strength":72}]}}`
  tab = open_with(`{"plans":` + plans + `,"bests":{"porch":{"laid":20,"ticks":2000}}}`)
  expect tab.count(css("[role=tab] .earned")) == 3 and tab.value("Pace") == "24"
}
