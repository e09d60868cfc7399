// What the page saves, and what it makes of a save that's partly damaged.
import codec
import test_tabs { BrowserTab, css, open_blank_tab }
import ./fixtures/challenges { challenge_of, porch_at }
import ./fixtures/layouts { belled, belled_plan }
import ./fixtures/plans { solution }
import ./fixtures/player {
  choose, give_orders, open_quietly, orders, play, set_number, solve, stars_shown, steps,
}
import ./fixtures/saves { Part, jobs_key, junk, whole_save }

with test_tabs

fn open_with(save: Str) -> BrowserTab {
  tab = open_blank_tab()
  tab.store(:local, jobs_key, save)
  tab.visit("/")
  tab
}

const porch_layout = `{"stands":[{"worker":"agnes","step":{"right":280,"up":220}},`
  + `{"worker":"hugh","step":{"right":270,"up":220}}],"timbers":[]}`

const porch_aims = `"aims":[{"angle":68,"strength":73},{"angle":67,"strength":72}]`
const porch_design = `"layout":` + porch_layout + `,"plan":{` + porch_aims + `,"pace":18}`

// Players' browsers hold these texts, so a new name in the code mustn't change them.
test "each of the eight saves, and a link, is written just so" {
  tab = open_quietly()
  solve(tab, :porch)
  _ = play(tab)
  choose(tab, :yard)
  give_orders(tab, solution(:porch))
  _ = play(tab)
  set_number(tab, "Mortar sets at", 60)
  tab.click("Copy a challenge")
  data = codec.base64_url("\{" + porch_design + `,"mortar_seconds":60}`)
  expect tab.copied() == "https://page.test/#challenge={data}"
  tab.visit(porch_at(45))
  give_orders(tab, Plan { ..solution(:porch), pace: 21 })
  _ = play(tab)

  saves: List<(Text, Text)> = [
    (
      "",
      `{"job":"porch","plans":{"porch":{`
        + porch_aims
        + `,"pace":18}},"bests":{"porch":{"laid":20,"ticks":1944}}}`,
    ),
    (
      "-challenge",
      `{"design":{`
        + porch_design
        + `},"mortar_seconds":45,"plan":{`
        + porch_aims
        + `,"pace":21},"best":{"laid":20,"ticks":2229}}`,
    ),
    ("-layout", porch_layout),
    ("-mortar", "60"),
    ("-muted", "true"),
    ("-record", `{` + porch_design + `}`),
    (
      "-roster",
      `{"orders":[{"worker":"hob","aim":{"angle":68,"strength":73}},`
        + `{"worker":"agnes","aim":{"angle":67,"strength":72}}],"pace":18}`,
    ),
    ("-tab", `"challenge"`),
  ]

  expect tab.stored_keys(:local).size == 8
  for (suffix, text) in saves { expect tab.stored(:local, "{jobs_key}{suffix}") == text }
}

test "a saved pace that's out of range doesn't cost the player their stars" {
  plans = `{"porch":{"pace":14,"aims":[{"angle":68,"strength":73},{"angle":67,"strength":72}]}}`
  tab = open_with(`{"plans":` + plans + `,"bests":{"porch":{"laid":20,"ticks":2000}}}`)
  expect tab.count(css("[role=tab] .earned")) == 3 and tab.value("Pace") == "24"
}

test "whichever value is damaged, only its own plan, score or choice of job is lost" {
  set_time_limit(120s)
  part = each(Part.all)
  tab = open_with(whole_save.replace(part.text, junk[Int(part) % junk.size]))
  expect tab.has_text(css("[aria-selected=true]"), if part == :job { "Porch" } else { "Belfry" })

  // Choosing a job saves, so this also checks what's written back.
  choose(tab, :nave)
  tab.reload()
  expect tab.value("Pace") == "34" and tab.is_visible("Your best is 20 laid in 40.0 s.")
  choose(tab, :porch)
  expect tab.value("Pace") == if part.belongs_to == :plan { "24" } else { "33" }
  expect tab.is_visible("Your best is 12 laid in 50.0 s.") == (part.belongs_to != :best)
}

test "the stars outlast the loss of all the plans" {
  plans = each(`7`, `null`, `[]`, `{"porch":7}`)
  tab = open_with(`{"plans":` + plans + `,"bests":{"porch":{"laid":20,"ticks":2000}}}`)
  expect tab.count(css("[role=tab] .earned")) == 3
}

test "a save that couldn't all be read is set aside before it's written over" {
  (save, key) = each(
    (whole_save.replace("2500", "-1"), "{jobs_key}.replaced"),
    (whole_save.replace("}}}", ""), "{jobs_key}.unread"),
  )

  tab = open_with(save)
  choose(tab, :nave)
  expect tab.stored(:local, key) == save
}

// The belled layout is the yard's and the record's, and the porch's is a challenge that's been won.
fn new_saves() -> List<(Text, Text)> {
  challenge = challenge_of(Layout.starting(), solution(:porch))
  var won = ChallengeProgress()
  won.open(challenge)
  won.keep_score(challenge, challenge.design().score())
  [
    ("layout", json.encode(belled())),
    ("roster", json.encode(Roster.of(belled(), belled_plan()))),
    ("record", json.encode(Design { layout: belled(), plan: belled_plan() })),
    ("challenge", json.encode(won)),
    ("tab", json.encode(Tab.challenge)),
  ]
}

test "damage to the yard's layout, plan or record, or to the challenge, loses only that one" {
  set_time_limit(120s)
  (lost, good, bad) = each(
    ("layout", `"right":260`, `"right":401`),
    ("layout", `{`, ""),
    ("roster", `"angle":74`, `"angle":"steep"`),
    ("roster", `{`, ""),
    ("record", `"osbert"`, `"maud"`),
    ("record", `"pace":26`, `"pace":24`),
    ("challenge", `"pace":18`, `"pace":15`),
    ("challenge", `{`, ""),
    ("tab", `"challenge"`, `"crypt"`),
  )

  tab = open_blank_tab()
  for (name, text) in new_saves() {
    expect name != lost or text.contains(good)
    tab.store(
      :local,
      "{jobs_key}-{name}",
      if name == lost { text.replace(good, bad) } else { text },
    )
  }

  tab.store(:local, jobs_key, whole_save)
  tab.visit("/")
  expect tab.has_text(
    css("[aria-selected=true]"),
    if lost is "challenge" | "tab" { "Belfry" } else { "Challenge" },
  )
  expect stars_shown(tab, :challenge) == if lost == "challenge" { 0 } else { 3 }
  choose(tab, :yard)
  expect tab.has_text(css(".record"), if lost == "record" { "No record yet" } else { "56.38 s" })
  expect steps(tab).starts_with(if lost == "layout" { "Agnes 280/220," } else { "Maud 260/200," })
  expect orders(tab) == match lost {
    "layout" => "68° 71% 60° 56% 2.6 s"
    "roster" => "70° 74% 60° 56% 60° 56% 2.4 s"
    else => "68° 71% 74° 77% 68° 69% 2.6 s"
  }

  expect tab.stored(:local, jobs_key) == whole_save
}
