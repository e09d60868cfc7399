// A table of every dropped brick, with its cause and the evidence for that.
import fields
import extra/data_table
import ../advice { how_close }
import ../game
import ../rules/brick { Drop, Hold }
import ../words { seconds }

// A replay starts this long before the throw.
const run_up_ticks = 25

data Line {
  brick: Int,
  tick: Int,
  link: Text,
  cause: Text,
  fault: Text,
  detail: Text,
  thrown_at: Int,
}

Line is fields.Fields

fn line_for(drop: Drop, holds: [Hold]) -> Line {
  masons = game.scaffold.masons
  Line {
    brick: drop.pass.brick + 1,
    tick: drop.pass.flight.tick(),
    link: "{masons[drop.pass.thrower].name} to {masons[drop.pass.catcher()].name}",
    cause: drop.cause.label,
    fault: drop.cause.fault.name,
    detail: how_close(drop, game.posts[drop.pass.catcher()].worker, holds),
    thrown_at: drop.pass.flight.throw.tick,
  }
}

pub view Drops() {
  if game.report is some(report) and not report.drops.is_empty() {
    <DropTable lines={report.drops.map(drop => line_for(drop, report.holds))}/>
  }
}

view DropTable(lines: List<Line>) {
  live columns = [
    data_table.column("brick", "Brick"),
    data_table.column("tick", "Time"),
    data_table.column("link", "Throw"),
    data_table.column("cause", "Cause"),
    data_table.column("detail", "How close", sortable: false, cell_class: "wrap"),
    data_table.column("replay", "Replay", has_data: false),
  ]
  live table = data_table.table(lines, line => "{line.brick}", @columns)

  <div class="card drops">
    <h2>"Dropped bricks"</h2>
    <data_table.Table table={@table} label="Dropped bricks">
      view cell(line, field) {
        match field {
          "brick" => "No. {line.brick}"
          "tick" => "{seconds(line.tick)}"
          "cause" => <b class="fault-{line.fault}">{line.cause}</b>
          "replay" => <button
            class="link"
            aria-label="Watch brick {line.brick}"
            disabled={game.mode == :planning}
            on.click={watch(line)}
          >
            "Watch"
          </button>
          else => "{@table.cell_text(line, field)}"
        }
      }
    </data_table.Table>
  </div>
}

fn watch(line: Line) {
  game.replay_from(line.thrown_at - run_up_ticks)
  Window.scroll_into_view("stage")
}
