// What a load leaves in the picture: the path of each throw, and a label for each drop.
import ../game
import ../rules/flight { Flight }
import ../rules/report { Report }
import ./frame { Frame, Spot, cm, headroom }
import ./placing { debris }

// A tiring arm shows as a fan of trails, each lower than the last.
pub view Trails(traces: Report) {
  for i, pass in traces.passes key i { <path class="trail" d={trail(pass.flight)}/> }
  for drop in traces.drops key drop.pass.brick {
    <circle
      class="lost fault-{drop.cause.fault.name}"
      transform="translate({Spot.of(drop.pass.flight.position()).pair()})"
    />
  }
}

// A parabola is exactly a quadratic Bézier curve, whose control point is along the first heading.
fn trail(flight: Flight) -> Text {
  arc = flight.throw.arc
  from = Spot.of(arc.from)
  control = from + Spot { x: cm(arc.across), y: 0.0 - cm(arc.up) } * (F64(flight.age) / 2.0)
  "M{from.pair()}Q{control.pair()} {Spot.of(flight.position()).pair()}"
}

// A brick carries its label as it falls, and the labels add up under the mason who didn't get it.
pub view DropLabels(traces: Report, frame: Frame) {
  for thrower in 0..game.scaffold.throwers() {
    feet = Spot.of(game.scaffold.masons[thrower + 1].feet)
    is_overhead = thrower % 2 == 1 and is_crowded(thrower + 1, frame)
    <g transform="translate({(if is_overhead { feet - Spot { y: headroom } } else { feet }).pair()})">
      for line, trouble in traces.troubles(thrower) key line {
        down = if is_overhead { -0.6 - 1.2 * F64(line) } else { 2.0 + 1.2 * F64(line) }
        <text class="tag total fault-{trouble.cause.fault.name}" y="{down}em">
          "{trouble.cause.label} ×{trouble.count}"
        </text>
      }
    </g>
  }
  for drop in traces.drops key drop.pass.brick {
    (spot, has_landed) = debris(drop, game.time)
    if not has_landed {
      <text
        class="tag falling fault-{drop.cause.fault.name}"
        transform="translate({spot.pair()})"
        y="-1.2em"
      >
        {drop.cause.label}
      </text>
    }
  }
}

// Whether a catcher is so nearly level with a neighbor that their labels would run together.
fn is_crowded(catcher: Int, frame: Frame) -> Bool {
  masons = game.scaffold.masons
  [catcher - 1, catcher + 1].filter_map(i => masons.get(i)).any(neighbor => {
    cm(neighbor.feet.y - masons[catcher].feet.y).abs() < 25.0 * frame.pixel()
  })
}
