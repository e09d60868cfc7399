import ./layouts { Sketch, belled, belled_plan, played_on, rough_aim }
import ./scaffold { Pace, Plan }
import ./score { Score }

fn belled_record() -> Record {
  Record.of(Design { layout: belled(), plan: belled_plan() }) else panic("it didn't lay twenty")
}

// The belled record's link, with one change to what it says.
pub fn forged(from: Str, to: Str) -> Text {
  text = json.encode(belled_record().design)
  expect text.contains(from)
  codec.base64_url(text.replace(from, to))
}

test "a link carries its record, and a time that's written into it is ignored" {
  expect read_link(link_data(belled_record())) == belled_record()
  expect read_link(forged(`"plan":`, `"ticks":7,"plan":`)).ticks == 2819
}

test "a link that's cut short anywhere is refused" {
  data = link_data(belled_record())
  for size in 0..data.size { expect read_link(data[..size]) fails Refusal.unreadable }
}

test "a link that breaks a limit, or doesn't lay twenty, is refused" {
  expect read_link(forged(`"pace":26`, `"pace":24`)) fails Refusal.unproven
  (from, to) = each(
    (`"right":260`, `"right":401`),
    (`"osbert"`, `"maud"`),
    (`"pace":26`, `"pace":52`),
    (`"strength":71`, `"strength":101`),
    (`"aims":[`, `"aims":[{"angle":68,"strength":71},`),
    (`,{"angle":68,"strength":69}`, ""),
  )

  expect read_link(forged(from, to)) fails Refusal.off_limits
}

test "whatever text a link has, it's refused and nothing panics" (data: Text, bytes: List<u8>) {
  expect read_link(data) fails _
  expect read_link(codec.base64_url(bytes)) fails _
}

test "a link for any layout opens just when its plan lays twenty" (sketch: Sketch, pace: Pace) {
  set_time_limit(120s)
  layout = sketch.layout()
  plan = Plan { aims: layout.stands.map(stand => rough_aim(stand.step)), pace }
  data = codec.base64_url(json.encode(Design { layout, plan }))
  score = Score.of(played_on(layout, plan))
  if score.laid == 20 {
    expect read_link(data).ticks == score.ticks
  } else {
    expect read_link(data) fails Refusal.unproven
  }
}
