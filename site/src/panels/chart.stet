// The relay as a timetable, with a row for each mason and time running to the right. The plot's
// units are ticks across and pixels down, and it's stretched to whatever width there is.
import ../game
import ../rules/arc { ticks_per_second }
import ../rules/brick { Hold, Pass }
import ../rules/report { Report }
import ../words { mortar_time }

const row_height = 40
const bar_height = 12

// With no mortar to go by, an empty chart is this long.
const usual_ticks = 40 * ticks_per_second

live rows = game.posts.size
live mortar_tick = game.site.mortar_tick()
live span = max(game.load?.outcome.now else 0, @mortar_tick else usual_ticks) + ticks_per_second

// A late mortar makes a long chart, whose labels would run together on a phone.
live ticks_between_marks = ticks_per_second
  * match (@mortar_tick else usual_ticks) / ticks_per_second {
    0..=70 => 10
    71..=99 => 20
    else => 30
  }

// The first mason is at the bottom, as on the scaffold.
fn row_middle(mason: Int) -> Int { (@rows - mason) * row_height - row_height / 2 }

fn percent(tick: Int) -> F64 { (100.0 * F64(tick) / F64(@span)).round_to(2) }

pub view Chart() {
  live report = game.report else Report { holds: [], passes: [], drops: [] }
  live jammed = @report.worst_link().map(thrower => thrower + 1)

  <figure class="card" style.--row="{row_height}px">
    <figcaption>
      <h2>"Where the relay jammed"</h2>
      <p class="muted">
        {caption(@jammed)}
        <span class.unsaid={game.load is none or game.mode != :planning}>
          " That was before your latest change."
        </span>
      </p>
    </figcaption>
    <div class="chart">
      <ol class="rows">
        for mason in reverse 0..@rows {
          <Row mason={mason} report={@report} is_jammed={@jammed == mason}/>
        }
      </ol>
      <Plot report={@report}/>
      <Axis/>
    </div>
    <Legend/>
  </figure>
}

fn caption(jammed: Int?) -> Text {
  if game.load is none {
    return "Start a load, and each brick's climb is charted here."
  }

  match jammed {
    some(mason) => "The worst link was from {game.posts[mason - 1].worker.title} to {game.posts[mason].worker.title}."
    none => "No brick has been dropped."
  }
}

view Row(mason: Int, report: Report, is_jammed: Bool) {
  live worker = game.posts[mason].worker
  live taken = report.holds.count(hold => hold.mason == mason)

  <li class.jammed={is_jammed}>
    <b>{@worker.title}</b>
    <div class="figures">
      <span class="muted">
        if mason == 0 { "{@taken} lifted" } else { "{@taken} caught" }
      </span>
      if mason > 0 {
        for trouble in report.troubles(mason - 1) key trouble.cause {
          <span class="trouble fault-{trouble.cause.fault.name}">
            "{trouble.cause.label} ×{trouble.count}"
          </span>
        }
      }
    </div>
  </li>
}

view Plot(report: Report) {
  <svg
    class="plot"
    viewBox="0 0 {@span} {@rows * row_height}"
    preserveAspectRatio="none"
    role="img"
    aria-label="Each mason's work over time"
  >
    for tick in 0..@span by @ticks_between_marks {
      <path class="gridline" d="M{tick} 0v{@rows * row_height}"/>
    }
    if @mortar_tick is some(tick) { <path class="mortar" d="M{tick} 0v{@rows * row_height}"/> }
    for i, pass in report.passes key i { <Climb pass={pass}/> }
    for i, hold in report.holds key i { <Bar hold={hold}/> }
    for drop in report.drops key drop.pass.brick {
      at = "M{drop.pass.flight.tick()} {row_middle(drop.pass.catcher()) + bar_height * 2 / 3}h0.01"
      <path class="halo" d={at}/>
      <path class="drop fault-{drop.cause.fault.name}" d={at}/>
    }
    if game.mode != :planning {
      <path class="playhead" d="M{game.relay.now} 0v{@rows * row_height}"/>
    }
  </svg>
}

view Climb(pass: Pass) {
  live from = row_middle(pass.thrower) - bar_height / 2
  live to = row_middle(pass.catcher()) + bar_height / 2

  <path
    class="climb"
    class.failed={pass.flight.outcome != :caught}
    d="M{pass.flight.throw.tick} {@from}L{pass.flight.tick()} {@to}"
  />
}

view Bar(hold: Hold) {
  live top = row_middle(hold.mason) - bar_height / 2

  <g>
    <rect
      class="holding"
      x={hold.from}
      y={@top}
      width={hold.let_go - hold.from}
      height={bar_height}
    />
    <rect
      class="turning"
      x={hold.let_go}
      y={@top}
      width={hold.free_at - hold.let_go}
      height={bar_height}
    />
  </g>
}

view Axis() {
  <div class="axis" aria-hidden="true">
    for tick in 0..@span by @ticks_between_marks {
      <span style.left="{percent(tick)}%">"{tick / ticks_per_second} s"</span>
    }
  </div>
}

view Legend() {
  <ul class="legend">
    <li><i class="holding"></i>"Holding a brick"</li>
    <li><i class="turning"></i>"Turning back"</li>
    <li><i class="dot"></i>"Dropped"</li>
    if mortar_time(game.site) is some(time) {
      <li><i class="rule"></i>"Mortar sets, at {time}"</li>
    }
  </ul>
}
