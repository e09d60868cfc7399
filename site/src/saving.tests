// What the page makes of a save that's partly damaged.
import test_tabs { BrowserTab, css, open_blank_tab }
import ./player { choose }

with test_tabs

fn open_with(save: Str) -> BrowserTab {
  tab = open_blank_tab()
  tab.store(:local, "bricks-up-the-scaffold", save)
  tab.visit("/")
  tab
}

test "a saved pace that's out of range doesn't cost the player their stars" {
  plans = `{"porch":{"pace":14,"aims":[{"angle":68,"strength":73},{"angle":67,"strength":72}]}}`
  tab = open_with(`{"plans":` + plans + `,"bests":{"porch":{"laid":20,"ticks":2000}}}`)
  expect tab.count(css("[role=tab] .earned")) == 3 and tab.value("Pace") == "24"
}

// The values of a save, each of which is written in full just once in `whole_save`.
table Part    | text: Str {
  job         | `"belfry"`
  porch_pace  | `33`
  porch_angle | `61`
  porch_aims  | `[{"angle":61,"strength":71},{"angle":62,"strength":72}]`
  porch_laid  | `12`
  porch_ticks | `2500`
  porch_best  | `{"laid":12,"ticks":2500}`
}

const whole_save = `{"job":"belfry","plans":{`
  + `"porch":{"pace":33,"aims":[{"angle":61,"strength":71},{"angle":62,"strength":72}]},`
  + `"nave":{"pace":34,"aims":[{"angle":63,"strength":73},{"angle":64,"strength":74},`
  + `{"angle":65,"strength":75}]}},`
  + `"bests":{"porch":{"laid":12,"ticks":2500},"nave":{"laid":20,"ticks":2000}}}`

test "whichever value is damaged, only its own plan, score or choice of job is lost" {
  set_time_limit(120s)
  part = each(Part.all)
  junk = each(`-1`, `1.5`, `1e40`, `"crypt"`, `null`, `{}`, `[7]`)
  tab = open_with(whole_save.replace(part.text, junk))
  expect tab.has_text(css("[aria-selected=true]"), if part == :job { "Porch" } else { "Belfry" })

  // Choosing a job saves, so this also checks what's written back.
  choose(tab, :nave)
  tab.reload()
  expect tab.value("Pace") == "34" and tab.is_visible("Your best is 20 laid in 40.0 s.")
  choose(tab, :porch)
  has_plan = part is not :porch_pace | :porch_angle | :porch_aims
  has_best = part is not :porch_laid | :porch_ticks | :porch_best
  expect tab.value("Pace") == if has_plan { "33" } else { "24" }
  expect tab.is_visible("Your best is 12 laid in 50.0 s.") == has_best
}

test "the stars outlast the loss of all the plans" {
  plans = each(`7`, `null`, `[]`, `{"porch":7}`)
  tab = open_with(`{"plans":` + plans + `,"bests":{"porch":{"laid":20,"ticks":2000}}}`)
  expect tab.count(css("[role=tab] .earned")) == 3
}
