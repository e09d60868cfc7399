// The yard's record, and what can be done with it.
import icons { Icon }
import ../game
import ../rules/layout { Layout }
import ../saving
import ../words { exact_seconds }

pub view RecordCard(layout: Layout) {
  live is_records_layout = saving.record?.design.layout.is_same_as(layout) == true

  <div class="record">
    <h2>
      match saving.record {
        some(record) if @is_records_layout => "Your record is {exact_seconds(record.ticks)}"
        some(record) => "Your record is {exact_seconds(record.ticks)}, on another layout"
        none => "No record yet"
      }
    </h2>
    <div class="buttons">
      <button disabled={saving.record is none} on.click={game.go_back_to_record()}>
        <Icon name={icons.undo_2}/>"Back to my record"
      </button>
    </div>
  </div>
}
