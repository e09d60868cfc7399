import ../fixtures/challenges { challenge_of, forged }
import ../fixtures/layouts { Sketch, belled, belled_plan, rough_aim }
import ../fixtures/plans { played }
import ../fixtures/saves { junk }
import ./scaffold { Pace, Plan }
import ./score { Score }

fn with_time(time: Str) -> Text { forged(`"plan":`, `"mortar_seconds":` + time + `,"plan":`) }

test "a link carries its record and any chosen time, but no word on how long the record took" {
  challenge = challenge_of(belled(), belled_plan(), seconds: each(none, 57, 120))
  expect read_link(link_data(challenge)) == challenge
  expect read_link(forged(`"plan":`, `"ticks":7,"plan":`)).mortar_tick() == 2819
}

test "a link whose time isn't a whole number from 30 to 120 is refused" {
  time = each(junk + ["0", "29", "121", "60.5", `"60"`, `""`, "false"])
  expect read_link(with_time(time)) fails Refusal.off_limits
}

test "a link whose mortar sets before its own plan finishes is refused" {
  expect read_link(with_time("57")).mortar_tick() == 2850
  expect read_link(with_time(each("30", "56"))) fails Refusal.too_early
}

test "a link that's cut short anywhere is refused" {
  data = each(link_data(challenge_of(belled(), belled_plan())), with_time("60"))
  for size in 0..data.size { expect read_link(data[..size]) fails Refusal.unreadable }
}

test "a link that breaks a limit, or doesn't lay twenty, is refused" {
  expect read_link(forged(`"pace":26`, `"pace":24`)) fails Refusal.unproven
  (from, to) = each(
    (`"right":260`, `"right":401`),
    (`"osbert"`, `"maud"`),
    (`"pace":26`, `"pace":52`),
    (`"strength":71`, `"strength":101`),
    (`"aims":[`, `"aims":[{"angle":68,"strength":71},`),
    (`,{"angle":68,"strength":69}`, ""),
  )

  expect read_link(forged(from, to)) fails Refusal.off_limits
}

test "whatever text a link has, it's refused and nothing panics" (data: Text, bytes: List<u8>) {
  expect read_link(data) fails _
  expect read_link(codec.base64_url(bytes)) fails _
}

test "a link for any layout opens just when its plan lays twenty" (sketch: Sketch, pace: Pace) {
  set_time_limit(120s)
  layout = sketch.layout()
  plan = Plan { aims: layout.stands.map(stand => rough_aim(stand.step)), pace }
  data = codec.base64_url(json.encode(Design { layout, plan }))
  score = Score.of(played(layout.scaffold(), plan))
  if score.laid == 20 {
    expect read_link(data).mortar_tick() == score.ticks
  } else {
    expect read_link(data) fails Refusal.unproven
  }
}
