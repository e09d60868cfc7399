// What the page makes of a save that's partly damaged.
import test_tabs { BrowserTab, css, open_blank_tab }
import ./player { choose }
import ./rules/saves { Part, junk, whole_save }

with test_tabs

fn open_with(save: Str) -> BrowserTab {
  tab = open_blank_tab()
  tab.store(:local, "bricks-up-the-scaffold", save)
  tab.visit("/")
  tab
}

test "a saved pace that's out of range doesn't cost the player their stars" {
  plans = `{"porch":{"pace":14,"aims":[{"angle":68,"strength":73},{"angle":67,"strength":72}]}}`
  tab = open_with(`{"plans":` + plans + `,"bests":{"porch":{"laid":20,"ticks":2000}}}`)
  expect tab.count(css("[role=tab] .earned")) == 3 and tab.value("Pace") == "24"
}

test "whichever value is damaged, only its own plan, score or choice of job is lost" {
  set_time_limit(120s)
  part = each(Part.all)
  tab = open_with(whole_save.replace(part.text, junk[Int(part) % junk.size]))
  expect tab.has_text(css("[aria-selected=true]"), if part == :job { "Porch" } else { "Belfry" })

  // Choosing a job saves, so this also checks what's written back.
  choose(tab, :nave)
  tab.reload()
  expect tab.value("Pace") == "34" and tab.is_visible("Your best is 20 laid in 40.0 s.")
  choose(tab, :porch)
  expect tab.value("Pace") == if part.belongs_to == :plan { "24" } else { "33" }
  expect tab.is_visible("Your best is 12 laid in 50.0 s.") == (part.belongs_to != :best)
}

test "the stars outlast the loss of all the plans" {
  plans = each(`7`, `null`, `[]`, `{"porch":7}`)
  tab = open_with(`{"plans":` + plans + `,"bests":{"porch":{"laid":20,"ticks":2000}}}`)
  expect tab.count(css("[role=tab] .earned")) == 3
}

test "a save that couldn't all be read is set aside before it's written over" {
  (save, key) = each(
    (whole_save.replace("2500", "-1"), "bricks-up-the-scaffold.replaced"),
    (whole_save.replace("}}}", ""), "bricks-up-the-scaffold.unread"),
  )

  tab = open_with(save)
  choose(tab, :nave)
  expect tab.stored(:local, key) == save
}
