// The proofs are about causes, and the player reads words. So the words are written out again here,
// and read back from each place where the page shows them.
import test_tabs { BrowserTab, css, open_tab }
import ./fixtures/layouts { layout_of }
import ./fixtures/plans { plan_of, played, solution }
import ./fixtures/player { after_load, build, drop_rows, give_orders, play }
import ./rules/cause { Cause }
import ./rules/job { Job }
import ./rules/report { Report }
import ./rules/scaffold { Plan }

with test_tabs

// A load in which every drop has the given cause.
fn mishap(cause: Cause) -> (Job, Plan) {
  match cause {
    :short => (:porch, plan_of([(84, 74), (70, 74)], 30))
    :low => (:porch, plan_of([(70, 74), (60, 56)], 30))
    :over => (:porch, plan_of([(72, 90), (70, 74)], 30))
    :too_fast => (:porch, plan_of([(55, 80), (70, 74)], 30))
    :tired => (:nave, plan_of([(60, 78), (72, 72), (69, 79)], 30))
    :hands_full => (:nave, Plan { ..solution(:nave), pace: 15 })
    :turning => (:nave, Plan { ..solution(:nave), pace: 18 })
    :struck_beam => (:transept, plan_of([(67, 76), (45, 66), (70, 83)], 30))
    :struck_bell => (:belfry, Plan { ..solution(:belfry), pace: 25 })
  }
}

// The label, and the class that gives it its color.
table wording(cause: Cause) -> (Str, Str) {
  :short       => ("Fell short", "fault-aim")
  :low         => ("Too low", "fault-aim")
  :over        => ("Went over", "fault-aim")
  :too_fast    => ("Too fast", "fault-aim")
  :tired       => ("Thrower tired", "fault-tiring")
  :hands_full  => ("Hands full", "fault-timing")
  :turning     => ("Still turning", "fault-timing")
  :struck_beam => ("Hit a beam", "fault-hazard")
  :struck_bell => ("Hit the bell", "fault-hazard")
}

table diagnosis(cause: Cause) -> Str {
  :short       => "Hob threw 20 bricks short of Agnes. Try a flatter or a harder throw."
  :low         => "Agnes threw 20 bricks too low for Hugh. Raise the top of the arc."
  :over        => "Hob threw 20 bricks over Agnes's hands. Lower the top of the arc."
  :too_fast    => "Hob threw 20 bricks too fast for Agnes. Throw more steeply"
  :tired       => "Wat tired, and 4 bricks sank too far for Osbert to catch. Start high in the ring"
  :hands_full  => "Osbert's hands were full when 10 bricks came by. Allow more time"
  :turning     => "Osbert was still turning back when 10 bricks came by. Allow more time"
  :struck_beam => "Agnes hit a beam with 20 bricks. Give it a wider berth"
  :struck_bell => "Agnes hit the bell with 3 bricks. Match the pace to its swing"
}

test "each cause reads the same in the table, the chart, the picture and the advice" {
  set_time_limit(120s)
  cause = each(Cause.all)
  (job, plan) = mishap(cause)
  (label, color) = wording(cause)
  relay = played(job.scaffold(), plan)
  drops = Report.of(relay, relay.now).drops
  expect not drops.is_empty() and drops.all(drop => drop.cause == cause)

  tab = after_load(job, plan)
  expect tab.texts(css(".drops b.{color}")) == drops.map(_ => Text(label))
  expect tab.texts(css(".trouble.{color}")) == ["{label} ×{drops.size}"]
  expect tab.texts(css(".total.{color}")) == ["{label} ×{drops.size}"]
  expect tab.count(css(".drop.{color}")) == drops.size
  expect tab.count(css(".lost.{color}")) == drops.size
  expect tab.has_text(css(".outcome p"), diagnosis(cause))

  tab.type("Time in the load", "{drops[0].pass.flight.tick()}")
  expect tab.texts(css(".falling.{color}")) == [label]
}

test "in a load with two causes, each brick keeps its own" {
  // Osbert misses every other brick, until Wat is too tired to reach him with the last two.
  tab = after_load(:nave, plan_of([(60, 78), (72, 73), (69, 79)], 20))
  expect drop_rows(tab).map(row => row.brick) == [2, 4, 6, 8, 10, 12, 14, 16, 18, 19, 20]
  expect tab.texts(css(".drops b"))
    == List.filled(9, Text("Still turning")) + List.filled(2, Text("Thrower tired"))
  expect tab.texts(css(".trouble")) == ["Still turning ×9", "Thrower tired ×2"]
  expect tab.texts(css(".total")) == ["Still turning ×9", "Thrower tired ×2"]
  expect tab.has_text(css(".outcome p"), "Osbert was still turning back when 9 bricks came by.")

  // The last brick is lost after 41.9 s.
  tab.type("Time in the load", "2100")
  expect tab.texts(css(".falling")) == ["Thrower tired"]
}

test "a miss is put down to tiring once the aim has delivered, though a fresh arm's was too fast" {
  // Wat's first three are too fast for Osbert, the next four are caught, and the rest sink away.
  tab = after_load(:nave, plan_of([(60, 78), (69, 68), (69, 79)], 30))
  expect tab.texts(css(".outcome h2"))[0].starts_with("4 of 20 laid")
  expect tab.texts(css(".trouble")) == ["Thrower tired ×13", "Too fast ×3"]
  expect tab.has_text(
    css(".outcome p"),
    "Wat tired, and 13 bricks sank too far for Osbert to catch.",
  )
}

test "a miss is put down to tiring even if a fresh arm's throw would have met the bell" {
  // Agnes's thirteenth brick passes under the bell, and misses just as her tenth and fourteenth do.
  tab = after_load(:belfry, plan_of([(67, 75), (64, 68), (76, 85), (69, 71)], 25))
  expect tab.texts(css(".trouble")) == ["Hit the bell ×10", "Thrower tired ×8"]
}

// The numbers of the bricks that have a label in the table.
fn labeled(tab: BrowserTab, label: Str) -> List<Int> {
  drop_rows(tab).filter(row => row.cause == label).map(row => row.brick)
}

test "a worn-out aim that goes by too fast is put down to tiring" {
  tab = after_load(:nave, plan_of([(60, 78), (72, 75), (77, 80)], 28))
  expect tab.texts(css(".outcome h2"))[0].starts_with("16 of 20 laid in 59.9 s")
  expect labeled(tab, "Thrower tired") == [17, 18, 19, 20]
  expect drop_rows(tab).map(row => row.throw) == List.filled(4, Text("Osbert to Hugh"))
  expect drop_rows(tab)[0].how_close
    == "It was 4.8% weaker. It went by at 3.0 m/s, and Hugh takes 2.9."
  expect tab.texts(css(".trouble.fault-tiring")) == ["Thrower tired ×4"]
  expect tab.texts(css(".total.fault-tiring")) == ["Thrower tired ×4"]
  for mark in [".drops b", ".drop", ".lost"] { expect tab.count(css("{mark}.fault-tiring")) == 4 }
  expect tab.texts(css(".outcome p")) == [
    "Osbert tired, and 4 bricks sank too far for Hugh to catch. Start high in the ring, so that the arc has room to sink.",
  ]
}

test "a throw that sinks into a post is put down to tiring once no later one would clear it" {
  tab = after_load(:transept, plan_of([(67, 76), (67, 66), (70, 83)], 24))
  expect tab.texts(css(".outcome h2"))[0].starts_with("12 of 20 laid")
  expect labeled(tab, "Hit a beam") == [11, 12, 13, 14]
  expect labeled(tab, "Thrower tired") == [17, 18, 19, 20]

  // Agnes loses 0.4% a throw.
  expect drop_rows(tab)[4..].map(row => row.how_close)
    == ["6.4", "6.8", "7.2", "7.6"].map(share => "It was {share}% weaker, and hit a beam.")
  expect tab.texts(css(".trouble.fault-hazard")) == ["Hit a beam ×4"]
  expect tab.texts(css(".trouble.fault-tiring")) == ["Thrower tired ×4"]
}

test "of two causes that tie, the chart, the picture and the advice put the same one first" {
  tab = after_load(:transept, plan_of([(67, 76), (67, 66), (70, 83)], 24))
  expect tab.texts(css(".outcome h2"))[0].starts_with("12 of 20 laid in 49.1 s")
  expect tab.texts(css(".trouble")) == ["Thrower tired ×4", "Hit a beam ×4"]
  expect tab.texts(css(".total")) == ["Thrower tired ×4", "Hit a beam ×4"]
  expect tab.texts(css(".outcome p"))[0]
    .starts_with("Agnes tired, and 4 bricks sank too far for Wat to catch.")
}

test "the advice counts a single brick as one" {
  tab = open_tab("/")
  build(tab, layout_of([(:hugh, 318, 200)]))
  give_orders(tab, plan_of([(68, 73)], 20))
  expect play(tab) == "19 of 20 laid in 40.08 s"
  expect tab.texts(css(".outcome p"))[0]
    .starts_with("Hob tired, and 1 brick sank too far for Hugh to catch.")
}

test "a brick stays too fast, after one was caught, if a weaker throw would be on target again" {
  tab = after_load(:porch, plan_of([(68, 73), (77, 77)], 24))
  expect tab.texts(css(".outcome h2"))[0].starts_with("17 of 20 laid")
  expect labeled(tab, "Too fast") == [1, 3, 4]
}

test "a worn-out aim that hits the bell has still hit the bell" {
  tab = after_load(:belfry, plan_of([(67, 75), (64, 68), (65, 80), (69, 71)], 28))
  expect tab.texts(css(".outcome h2"))[0].starts_with("8 of 20 laid")
  expect labeled(tab, "Hit the bell") == [8, 13]
  expect labeled(tab, "Thrower tired") == [10, 11, 12, 14, 15, 16, 17, 18, 19, 20]
}
