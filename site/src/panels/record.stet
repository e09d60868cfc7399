// The yard's record, and what can be done with it.
import icons { Icon }
import ../game
import ../links { link_to }
import ../rules/layout { Layout }
import ../rules/record { Record }
import ../rules/terms { Terms }
import ../saving
import ../words { exact_seconds }

// The latest try at copying a link.
data Copying { record: Record, link: Text, has_worked: Bool }

pub view RecordCard(layout: Layout) {
  var copying: Copying? = none
  live is_records_layout = saving.record?.design.layout.is_same_as(layout) == true

  action copy_link() {
    restart if running

    record = saving.record else return
    link = link_to(Terms(record))
    @copying = Copying { record, link, has_worked: await Clipboard.write(link) }
  }

  <div class="record">
    <h2>
      match saving.record {
        some(record) if @is_records_layout => "Your record is {exact_seconds(record.ticks)}"
        some(record) => "Your record is {exact_seconds(record.ticks)}, on another layout"
        none => "No record yet"
      }
    </h2>
    <div class="buttons">
      <button disabled={saving.record is none} on.click={game.go_back_to_record()}>
        <Icon name={icons.undo_2}/>"Back to my record"
      </button>
      <button disabled={not @is_records_layout} aria-describedby="copy-note" on.click={copy_link()}>
        <Icon name={icons.link}/>"Copy a challenge"
      </button>
    </div>
    <div id="copy-note" role="status">
      if saving.record is none {
        <p class="muted">"A challenge needs a record. Lay all twenty to set one."</p>
      } else if not @is_records_layout {
        <p class="muted">
          "A challenge needs your record's layout. Go back to that, or lay all twenty on this one."
        </p>
      } else if @copying is some(tried) and tried.record == saving.record {
        if tried.has_worked {
          <p>"Copied. Send the link to a friend."</p>
        } else {
          <label>
            "This browser wouldn't copy the link, so here it is."
            <input readonly value={tried.link}/>
          </label>
        }
      } else {
        <p class="muted">"Whoever opens the link has to match your time for three stars."</p>
      }
    </div>
  </div>
}
