// What a load leaves in the picture: the path of each throw, and a label for each drop.
import ../game
import ../rules/flight { Flight }
import ../rules/report { Report }
import ./frame { Spot, cm }
import ./placing { debris }

// A tiring arm shows as a fan of trails, each lower than the last.
pub view Trails(traces: Report) {
  for i, pass in traces.passes key i { <path class="trail" d={trail(pass.flight)}/> }
  for drop in traces.drops key drop.pass.brick {
    <circle
      class="lost fault-{drop.cause.fault.name}"
      transform="translate({Spot.of(drop.pass.flight.position()).pair()})"
    />
  }
}

// A parabola is exactly a quadratic Bézier curve, whose control point is along the first heading.
fn trail(flight: Flight) -> Text {
  arc = flight.throw.arc
  from = Spot.of(arc.from)
  control = from + Spot { x: cm(arc.across), y: 0.0 - cm(arc.up) } * (F64(flight.age) / 2.0)
  "M{from.pair()}Q{control.pair()} {Spot.of(flight.position()).pair()}"
}

// A brick carries its label as it falls, and the labels add up under the mason who didn't get it.
pub view DropLabels(traces: Report) {
  for thrower in 0..game.scaffold.throwers() {
    <g transform="translate({Spot.of(game.scaffold.masons[thrower + 1].feet).pair()})">
      for line, trouble in traces.troubles(thrower) key line {
        <text class="tag total fault-{trouble.cause.fault.name}" y="{2.0 + 1.2 * F64(line)}em">
          "{trouble.cause.label} ×{trouble.count}"
        </text>
      }
    </g>
  }
  for drop in traces.drops key drop.pass.brick {
    (spot, has_landed) = debris(drop, game.time)
    if not has_landed {
      <text
        class="tag falling fault-{drop.cause.fault.name}"
        transform="translate({spot.pair()})"
        y="-1.2em"
      >
        {drop.cause.label}
      </text>
    }
  }
}
