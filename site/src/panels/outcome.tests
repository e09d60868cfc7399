import test_tabs { css, open_blank_tab, open_tab, wait }
import ../fixtures/challenges { porch_at }
import ../fixtures/plans { plan_of, solution }
import ../fixtures/player {
  after_load, give_orders, open_quietly, play, set_aim, solve, stars_shown,
}
import ../fixtures/saves { jobs_key }
import ../rules/job { Job }
import ../rules/scaffold { Plan }

with test_tabs

test "a load that's played through earns its stars only at the end, and leads to the next job" {
  tab = open_quietly()
  tab.set_frame_rate(8)
  solve(tab, :porch)
  tab.click("4×")
  tab.click("Start the load")
  wait(9s)
  expect tab.count(css(".outcome")) == 0 and stars_shown(tab, :porch) == 0
  wait(2s)
  expect tab.texts(css(".outcome h2")) == ["20 of 20 laid in 38.9 s ★★★"]
  expect tab.count(css(".outcome .earned")) == 3 and stars_shown(tab, :porch) == 3
  expect tab.texts(css(".outcome p")) == ["Not a brick lost, and the mortar is still wet."]
  tab.click("On to the nave")
  expect tab.is_visible("Lay all 20 in 53 s, before the mortar sets")
  expect tab.count(css(".outcome")) == 0 and tab.count(css(".best")) == 0
}

test "a load that loses a few bricks earns one star, and a slow clean one earns two and leads on" {
  tab = after_load(:belfry, Plan { ..solution(:belfry), pace: 25 })
  expect tab.texts(css(".outcome h2"))[0].starts_with("17 of 20 laid in ")
  expect tab.count(css(".outcome .earned")) == 1 and stars_shown(tab, :belfry) == 1
  expect not tab.is_visible("On to the spire")
  tab.type("Pace", "30")
  tab.click("Skip to the end")
  expect tab.count(css(".outcome .earned")) == 2 and stars_shown(tab, :belfry) == 2
  expect tab.is_visible("On to the spire")
}

test "a worse load leaves the best one standing" {
  tab = open_tab("/")
  solve(tab, :porch)
  tab.click("Skip to the end")
  set_aim(tab, "Hob", 30, 30)
  tab.click("Skip to the end")
  expect tab.count(css(".outcome .earned")) == 0 and not tab.is_visible("On to the nave")
  expect tab.is_visible("Your best is 20 laid in 38.9 s.") and stars_shown(tab, :porch) == 3
}

test "three stars on every job finish the cathedral" {
  tab = open_tab("/")
  for job in Job.all {
    expect not tab.has_text(css("main"), "Fifteen stars.")
    solve(tab, job)
    tab.click("Skip to the end")
  }

  expect tab.has_text(css("main"), "Fifteen stars.")
}

test "fourteen stars don't finish the cathedral" {
  tab = open_tab("/")
  for job in Job.all {
    solve(tab, job)
    if job == :spire { tab.type("Pace", "27") }
    tab.click("Skip to the end")
  }

  expect tab.count(css("[role=tab] .earned")) == 14
  expect not tab.has_text(css("main"), "Fifteen stars.")
}

test "the cathedral is finished by the fifteenth star, even if that's won on the porch" {
  tab = open_tab("/")
  for job in Job.all.reversed() {
    solve(tab, job)
    tab.click("Skip to the end")
  }

  expect tab.has_text(css("main"), "Fifteen stars.")
}

test "whichever job is played last, the ending shows just when no job is short of a star" {
  set_time_limit(120s)
  last = each(Job.all)
  short = each([none] + Job.all.map(job => some(job)))
  bests = Job.all.filter(job => job != last).map(job => {
    ticks = if job == short { 5000 } else { 1000 }
    `"` + job.name + `":{"laid":20,"ticks":` + "{ticks}}"
  })

  tab = open_blank_tab()
  tab.store(:local, jobs_key, `{"bests":{` + bests.join(",") + "}}")
  tab.visit("/")
  solve(tab, last)
  if last == short { tab.type("Pace", "40") }
  tab.click("Skip to the end")
  expect tab.has_text(css(".outcome"), "Fifteen stars.") == (short is none)
}

test "a challenge's stars don't count toward the fifteen" {
  bests =
    ["nave", "transept", "belfry", "spire"].map(job => `"` + job + `":{"laid":20,"ticks":1000}`)
  tab = open_blank_tab()
  tab.store(:local, jobs_key, `{"bests":{` + bests.join(",") + "}}")
  tab.visit(porch_at(none))
  give_orders(tab, solution(:porch))
  _ = play(tab)
  expect tab.count(css("[role=tab] .earned")) == 15
  expect not tab.has_text(css("main"), "Fifteen stars.") and not tab.is_visible("On to the nave")
}

test "a challenge's best has the most bricks, in the least time, and outlasts a reload" {
  tab = open_tab(porch_at(45))
  expect play(tab).starts_with("0 of 20 ") and tab.count(css(".best")) == 0
  for (hobs_aim, best, stars) in [
    ((71, 69), "Your best is 11 laid in 47.42 s.", 0),
    ((74, 71), "Your best is 12 laid in 47.58 s.", 1),
    ((70, 69), "Your best is 12 laid in 47.40 s.", 1),
    ((74, 71), "Your best is 12 laid in 47.40 s.", 1),
  ] {
    give_orders(tab, plan_of([hobs_aim, (67, 72)], 24))
    _ = play(tab)
    expect tab.texts(css(".best")) == [best] and stars_shown(tab, :challenge) == stars
  }

  tab.reload()
  expect tab.texts(css(".best")) == ["Your best is 12 laid in 47.40 s."]
}
