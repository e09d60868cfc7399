// What the foreman says about a finished load, and about each drop.
import ./rules/brick { Drop, Hold }
import ./rules/crew { Worker }
import ./rules/evidence { last_chance, missed_by_cm, slowest_in_reach, weakened_by }
import ./rules/flight { Flight }
import ./rules/pacing { faster_pace_helps }
import ./rules/relay { Relay }
import ./rules/report { Report }
import ./rules/score { Score }
import ./rules/site { Site }
import ./words { exact_seconds, least_speed, mortar_time, tenths }

// A result has a fixed room, so after making these words longer, see `.room` in panels/outcome.css.
pub fn advice(site: Site, relay: Relay) -> Text {
  report = Report.of(relay, relay.now)
  match report.worst_link() {
    some(thrower) => advice_on_drops(relay, report, thrower)
    none => advice_on_time(site, relay, report)
  }
}

// This goes by the commonest cause among the bricks that one thrower lost.
fn advice_on_drops(relay: Relay, report: Report, thrower: Size) -> Text {
  trouble = report.troubles(thrower)[0]
  bricks = Int(trouble.count).with_noun("brick")
  masons = relay.scaffold.masons
  first = report.drops.first_where(
    drop => drop.pass.thrower == thrower and drop.cause == trouble.cause
  ) else panic("no such brick was dropped")
  remedy(first, bricks, masons[thrower].name, masons[thrower + 1].name)
}

// `first` is the first of the bricks that were lost in this way.
fn remedy(first: Drop, bricks: Str, thrower: Str, catcher: Str) -> Text {
  throw = first.pass.flight.throw
  match first.cause {
    :short => "{thrower} threw {bricks} short of {catcher}. Try a flatter or a harder throw."
    :low => "{thrower} threw {bricks} too low for {catcher}. Raise the top of the arc."
    :over => "{thrower} threw {bricks} over {catcher}'s hands. Lower the top of the arc."
    :too_fast if throw.is_slow(throw.arc.peak_age()) =>
      "{thrower} threw {bricks} too fast for {catcher}. Bring the top of the arc into the ring."
    :too_fast => "{thrower} threw {bricks} too fast for {catcher}. Throw more steeply, with the top of the arc near the ring."
    :tired => "{thrower} tired, and {bricks} sank too far for {catcher} to catch. Start high in the ring, so that the arc has room to sink."
    :hands_full =>
      "{catcher}'s hands were full when {bricks} came by. Allow more time between bricks."
    :turning =>
      "{catcher} was still turning back when {bricks} came by. Allow more time between bricks."
    :struck_beam => "{thrower} hit a beam with {bricks}. Give it a wider berth, and remember that the arc sinks as the arm tires."
    :struck_bell => "{thrower} hit the bell with {bricks}. Match the pace to its swing, or find an arc that clears it."
  }
}

// This is for a load that laid all twenty.
fn advice_on_time(site: Site, relay: Relay, report: Report) -> Text {
  if site.stars(Score.of(relay)) == 3 { return "Not a brick lost, and the mortar is still wet." }
  busiest = report.holds.max_by(hold => hold.free_at - hold.from) else panic("no brick was held")
  cycle = exact_seconds(busiest.free_at - busiest.from)
  slowest = "{relay.scaffold.masons[busiest.mason].name} is the slowest, at {cycle} a brick."
  mortar = mortar_time(site) else return "Not a brick lost. {slowest}"
  if faster_pace_helps(relay) {
    return "The mortar set at {mortar}, so allow less time between bricks. {slowest}"
  }

  "The mortar set at {mortar}, and a faster pace won't help. Change the aims: a softer throw has a shorter wind-up, and a lower one arrives sooner. {slowest}"
}

pub fn how_close(drop: Drop, catcher: Worker, holds: [Hold]) -> Text {
  flight = drop.pass.flight
  match drop.cause {
    :short | :low | :over => "It missed the ring by {missed_by_cm(flight)} cm."
    :tired => how_tired(flight, catcher)
    :too_fast => how_fast(flight, catcher)
    :struck_beam | :struck_bell => "It was stopped {exact_seconds(flight.age)} after the throw."
    :hands_full | :turning => {
      chance = last_chance(flight) else panic("the brick was never catchable")
      hold = holds.last_where(hold => hold.mason == drop.pass.catcher() and hold.from <= chance)
        else panic("the catcher was never busy")
      "{catcher.title} needed {exact_seconds(hold.free_at - chance)} more after brick {hold.brick + 1}."
    }
  }
}

fn how_fast(flight: Flight, catcher: Worker) -> Text {
  "It went by at {least_speed(flight)}, and {catcher.title} takes {tenths(catcher.top_speed)}."
}

// A tired throw hits a beam, goes by too fast or misses the ring.
fn how_tired(flight: Flight, catcher: Worker) -> Text {
  weaker = "It was {tenths(weakened_by(flight))}% weaker"
  if flight.throw.is_blocked(flight.age) { return "{weaker}, and hit a beam." }
  if slowest_in_reach(flight) is not none { return "{weaker}. {how_fast(flight, catcher)}" }
  "{weaker}, and missed by {missed_by_cm(flight)} cm."
}
