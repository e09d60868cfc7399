// What the page saves, and what it makes of saves that are old or damaged. What several tabs do to
// each other's saves is in two_tabs.tests.
import codec
import test_tabs { BrowserTab, css, open_blank_tab, open_tab }
import ./fixtures/challenges { belled_at, challenge_of, porch_at }
import ./fixtures/friend { sets_at }
import ./fixtures/layouts { belled, belled_plan }
import ./fixtures/plans { solution }
import ./fixtures/player {
  choose, give_orders, mortar_field, open_quietly, open_with_record, orders, play, set_number,
  solve, stars_shown, steps,
}
import ./fixtures/saves { Part, jobs_key, junk, whole_save }

with test_tabs

fn open_with(save: Str) -> BrowserTab {
  tab = open_blank_tab()
  tab.store(:local, jobs_key, save)
  tab.visit("/")
  tab
}

test "the job, the plans and the stars outlast a reload" {
  tab = open_tab("/")
  solve(tab, :porch)
  tab.click("Skip to the end")
  solve(tab, :nave)
  tab.reload()
  expect tab.value("Wat's strength") == "75" and tab.value("Pace") == "24"
  expect stars_shown(tab, :porch) == 3 and stars_shown(tab, :nave) == 0
  choose(tab, :porch)
  expect tab.value("Agnes's strength") == "72"
}

test "a reload comes back to the yard and its plan, or to a job that was chosen since" {
  tab = open_tab("/")
  choose(tab, :yard)
  give_orders(tab, solution(:porch))
  tab.reload()
  expect tab.texts(css("[aria-selected=true]")) == ["Yard"]
  expect orders(tab) == "68° 73% 67° 72% 1.8 s"
  choose(tab, :porch)
  tab.reload()
  expect tab.has_text(css("[aria-selected=true]"), "Porch")
}

test "the yard and a challenge still work when nothing can be saved" {
  tab = open_blank_tab()
  tab.set_storage_full(true)
  tab.visit(belled_at(none))
  give_orders(tab, belled_plan())
  _ = play(tab)
  choose(tab, :yard)
  give_orders(tab, solution(:porch))
  _ = play(tab)
  expect stars_shown(tab, :challenge) == 3 and not tab.is_disabled("Copy a challenge")
}

const porch_layout = `{"stands":[{"worker":"agnes","step":{"right":280,"up":220}},`
  + `{"worker":"hugh","step":{"right":270,"up":220}}],"timbers":[]}`

const porch_aims = `"aims":[{"angle":68,"strength":73},{"angle":67,"strength":72}]`
const porch_design = `"layout":` + porch_layout + `,"plan":{` + porch_aims + `,"pace":18}`

// Players' browsers hold these texts, so a new name in the code mustn't change them.
test "each of the eight saves, and a link, is written just so" {
  tab = open_quietly()
  solve(tab, :porch)
  _ = play(tab)
  choose(tab, :yard)
  give_orders(tab, solution(:porch))
  _ = play(tab)
  set_number(tab, mortar_field, 60)
  tab.click("Copy a challenge")
  data = codec.base64_url("\{" + porch_design + `,"mortar_seconds":60}`)
  expect tab.copied() == "https://page.test/#challenge={data}"
  tab.visit(porch_at(45))
  give_orders(tab, Plan { ..solution(:porch), pace: 21 })
  _ = play(tab)

  saves: List<(Text, Text)> = [
    (
      "",
      `{"job":"porch","plans":{"porch":{`
        + porch_aims
        + `,"pace":18}},"bests":{"porch":{"laid":20,"ticks":1944}}}`,
    ),
    (
      "-challenge",
      `{"design":{`
        + porch_design
        + `},"mortar_seconds":45,"plan":{`
        + porch_aims
        + `,"pace":21},"best":{"laid":20,"ticks":2229}}`,
    ),
    ("-layout", porch_layout),
    ("-mortar", "60"),
    ("-muted", "true"),
    ("-record", `{` + porch_design + `}`),
    (
      "-roster",
      `{"orders":[{"worker":"hob","aim":{"angle":68,"strength":73}},`
        + `{"worker":"agnes","aim":{"angle":67,"strength":72}}],"pace":18}`,
    ),
    ("-tab", `"challenge"`),
  ]

  expect tab.stored_keys(:local).size == 8
  for (suffix, text) in saves { expect tab.stored(:local, "{jobs_key}{suffix}") == text }
}

test "what an earlier visit saved is read back" {
  aims = `[{"angle":61,"strength":71},{"angle":62,"strength":72},{"angle":63,"strength":73}]`
  bests = `{"porch":{"laid":20,"ticks":2000},"nave":{"laid":12,"ticks":2500}}`
  tab = open_with(
    `{"job":"nave","plans":{"nave":{"pace":33,"aims":` + aims + `}},"bests":` + bests + "}"
  )
  expect tab.value("Wat's strength") == "72" and tab.value("Pace") == "33"
  expect stars_shown(tab, :porch) == 3 and tab.is_visible("Your best is 12 laid in 50.0 s.")
}

// As the version before chosen times wrote them, for the belled layout and a best of 56.40 s.
const old_link = "/#challenge="
  + "eyJsYXlvdXQiOnsic3RhbmRzIjpbeyJ3b3JrZXIiOiJtYXVkIiwic3RlcCI6eyJyaWdodCI6MjYwLCJ1cCI6MjAwfX0s"
  + "eyJ3b3JrZXIiOiJvc2JlcnQiLCJzdGVwIjp7InJpZ2h0IjoyNDAsInVwIjoyNjB9fSx7IndvcmtlciI6Imh1Z2giLCJz"
  + "dGVwIjp7InJpZ2h0IjozMDAsInVwIjoxODB9fV0sInRpbWJlcnMiOltdLCJiZWxsIjp7IngiOjM0MCwieSI6NTYwLCJw"
  + "ZXJpb2QiOjI2fX0sInBsYW4iOnsiYWltcyI6W3siYW5nbGUiOjY4LCJzdHJlbmd0aCI6NzF9LHsiYW5nbGUiOjc0LCJz"
  + "dHJlbmd0aCI6Nzd9LHsiYW5nbGUiOjY4LCJzdHJlbmd0aCI6Njl9XSwicGFjZSI6MjZ9fQ"

const old_challenge = `{"design":{"layout":{"stands":[`
  + `{"worker":"maud","step":{"right":260,"up":200}},`
  + `{"worker":"osbert","step":{"right":240,"up":260}},`
  + `{"worker":"hugh","step":{"right":300,"up":180}}],`
  + `"timbers":[],"bell":{"x":340,"y":560,"period":26}},`
  + `"plan":{"aims":[{"angle":68,"strength":71},{"angle":74,"strength":77},`
  + `{"angle":68,"strength":69}],"pace":26}},`
  + `"plan":{"aims":[{"angle":68,"strength":71},{"angle":74,"strength":77},`
  + `{"angle":68,"strength":70}],"pace":26},"best":{"laid":20,"ticks":2820}}`

test "a save and a link from before chosen times open as they did" {
  tab = open_blank_tab()
  tab.store(:local, "{jobs_key}-challenge", old_challenge)
  tab.store(:local, "{jobs_key}-tab", `"challenge"`)
  for address in ["/", old_link[..]] {
    tab.visit(address)
    expect sets_at(tab, "56.38 s")
      and stars_shown(tab, :challenge) == 2
      and tab.count(css(".alert")) == 0
    expect orders(tab) == "68° 71% 74° 77% 68° 70% 2.6 s"
  }

  tab.visit(belled_at(60))
  expect sets_at(tab, "60.00 s") and stars_shown(tab, :challenge) == 3
  expect belled_at(none) == old_link
}

test "a saved plan that's damaged or doesn't fit gives way to the starting one" {
  aims = each(`[]`, `[{"angle":70,"strength":900},{"angle":70,"strength":70}]`, "?")
  tab = open_with(`{"plans":{"porch":{"pace":20,"aims":` + aims + "}}}")
  expect tab.value("Hob's strength") == "74" and tab.value("Pace") == "24"
}

test "a saved pace that's out of range doesn't cost the player their stars" {
  plans = `{"porch":{"pace":14,"aims":[{"angle":68,"strength":73},{"angle":67,"strength":72}]}}`
  tab = open_with(`{"plans":` + plans + `,"bests":{"porch":{"laid":20,"ticks":2000}}}`)
  expect tab.count(css("[role=tab] .earned")) == 3 and tab.value("Pace") == "24"
}

test "whichever value is damaged, only its own plan, score or choice of job is lost" {
  set_time_limit(120s)
  part = each(Part.all)
  tab = open_with(whole_save.replace(part.text, junk[Int(part) % junk.size]))
  expect tab.has_text(css("[aria-selected=true]"), if part == :job { "Porch" } else { "Belfry" })

  // Choosing a job saves, so this also checks what's written back.
  choose(tab, :nave)
  tab.reload()
  expect tab.value("Pace") == "34" and tab.is_visible("Your best is 20 laid in 40.0 s.")
  choose(tab, :porch)
  expect tab.value("Pace") == if part.belongs_to == :plan { "24" } else { "33" }
  expect tab.is_visible("Your best is 12 laid in 50.0 s.") == (part.belongs_to != :best)
}

test "the stars outlast the loss of all the plans" {
  plans = each(`7`, `null`, `[]`, `{"porch":7}`)
  tab = open_with(`{"plans":` + plans + `,"bests":{"porch":{"laid":20,"ticks":2000}}}`)
  expect tab.count(css("[role=tab] .earned")) == 3
}

test "a save that couldn't all be read is set aside before it's written over" {
  (save, key) = each(
    (whole_save.replace("2500", "-1"), "{jobs_key}.replaced"),
    (whole_save.replace("}}}", ""), "{jobs_key}.unread"),
  )

  tab = open_with(save)
  choose(tab, :nave)
  expect tab.stored(:local, key) == save
}

// The belled layout is the yard's and the record's, and the porch's is a challenge that's been won.
fn other_saves() -> List<(Text, Text)> {
  challenge = challenge_of(Layout.starting(), solution(:porch))
  var won = ChallengeProgress()
  won.open(challenge)
  won.keep_score(challenge, challenge.design().score())
  [
    ("layout", json.encode(belled())),
    ("roster", json.encode(Roster.of(belled(), belled_plan()))),
    ("record", json.encode(Design { layout: belled(), plan: belled_plan() })),
    ("challenge", json.encode(won)),
    ("tab", json.encode(Tab.challenge)),
  ]
}

test "damage to the yard's layout, plan or record, or to the challenge, loses only that one" {
  set_time_limit(120s)
  (lost, good, bad) = each(
    ("layout", `"right":260`, `"right":401`),
    ("layout", `{`, ""),
    ("roster", `"angle":74`, `"angle":"steep"`),
    ("roster", `{`, ""),
    ("record", `"osbert"`, `"maud"`),
    ("record", `"pace":26`, `"pace":24`),
    ("challenge", `"pace":18`, `"pace":15`),
    ("challenge", `{`, ""),
    ("tab", `"challenge"`, `"crypt"`),
  )

  tab = open_blank_tab()
  for (name, text) in other_saves() {
    expect name != lost or text.contains(good)
    tab.store(
      :local,
      "{jobs_key}-{name}",
      if name == lost { text.replace(good, bad) } else { text },
    )
  }

  tab.store(:local, jobs_key, whole_save)
  tab.visit("/")
  expect tab.has_text(
    css("[aria-selected=true]"),
    if lost is "challenge" | "tab" { "Belfry" } else { "Challenge" },
  )
  expect stars_shown(tab, :challenge) == if lost == "challenge" { 0 } else { 3 }
  choose(tab, :yard)
  expect tab.has_text(css(".record"), if lost == "record" { "No record yet" } else { "56.38 s" })
  expect steps(tab).starts_with(if lost == "layout" { "Agnes 280/220," } else { "Maud 260/200," })
  expect orders(tab) == match lost {
    "layout" => "68° 71% 60° 56% 2.6 s"
    "roster" => "70° 74% 60° 56% 60° 56% 2.4 s"
    else => "68° 71% 74° 77% 68° 69% 2.6 s"
  }

  expect tab.stored(:local, jobs_key) == whole_save
}

test "a damaged time leaves the field empty, and the record as it was" {
  tab = open_with_record()
  tab.store(:local, "{jobs_key}-mortar", each("121", `{`))
  tab.reload()
  expect tab.value(mortar_field) == ""
    and tab.texts(css(".record h2")) == ["Your record is 38.88 s"]
}
