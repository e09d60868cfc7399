// The yard's record, and what can be done with it.
import icons { Icon }
import ../game
import ../links { link_to }
import ../rules/challenge { Challenge, earliest_seconds, max_mortar_seconds, min_mortar_seconds }
import ../rules/layout { Layout }
import ../saving
import ../words { exact_seconds }
import ./entry { settle }

// The challenge that a link would carry, or else why there's none to copy.
type Offer = no_record | other_layout | too_early(earliest: Int) | ready(Challenge)

fn offer_on(layout: Layout) -> Offer {
  record = saving.record else return :no_record
  if not record.design.layout.is_same_as(layout) { return :other_layout }
  match Challenge.of(record, saving.mortar_seconds) {
    some(challenge) => :ready(challenge)
    none => :too_early(earliest_seconds(record))
  }
}

// The latest try at copying a link.
data Copying { challenge: Challenge, link: Text, has_worked: Bool }

pub view RecordCard(layout: Layout) {
  var copying: Copying? = none
  live offer = offer_on(layout)

  // A time that's too early doesn't disable the button, since a better one may be half typed.
  live is_records_layout = @offer is :too_early(_) | :ready(_)

  action copy_link() {
    restart if running

    :ready(challenge) = copy @offer else return Window.focus("mortar-seconds")
    link = link_to(challenge)
    @copying = Copying { challenge, link, has_worked: await Clipboard.write(link) }
  }

  <div class="record">
    <h2>
      match saving.record {
        some(record) if @is_records_layout => "Your record is {exact_seconds(record.ticks)}"
        some(record) => "Your record is {exact_seconds(record.ticks)}, on another layout"
        none => "No record yet"
      }
    </h2>
    <button disabled={saving.record is none} on.click={game.go_back_to_record()}>
      <Icon name={icons.undo_2}/>"Back to my record"
    </button>
    <div class="sending">
      <MortarField is_too_early={@offer is :too_early(_)}/>
      <button disabled={not @is_records_layout} aria-describedby="copy-note" on.click={copy_link()}>
        <Icon name={icons.link}/>"Copy a challenge"
      </button>
    </div>
    <div id="copy-note" role="status">
      match @copying {
        some(tried) if @offer == :ready(tried.challenge) => <CopyingNote tried={tried}/>
        else => <OfferNote offer={@offer}/>
      }
    </div>
  </div>
}

view OfferNote(offer: Offer) {
  match offer {
    :no_record => <p class="muted">"A challenge needs a record. Lay all twenty to set one."</p>
    :other_layout => <p class="muted">
      "A challenge needs your record's layout. Go back to that, or lay all twenty on this one."
    </p>
    :too_early(earliest) => <p class="danger">
      "No link can be copied if the mortar sets before your own load ends. Choose {earliest} s or more, or leave it empty."
    </p>
    :ready(challenge) if challenge.mortar_seconds is some(seconds) => <p class="muted">
      "Whoever opens the link has to lay all twenty in {seconds} s for three stars."
    </p>
    :ready(_) => <p class="muted">
      "Whoever opens the link has to match your time for three stars."
    </p>
  }
}

view CopyingNote(tried: Copying) {
  if tried.has_worked {
    <p>"Copied. Send the link to a friend."</p>
  } else {
    <label>
      "This browser wouldn't copy the link, so here it is."
      <input readonly value={tried.link}/>
    </label>
  }
}

view MortarField(is_too_early: Bool) {
  fn choose(typed: F64?, event: TextEvent) {
    seconds = typed else return saving.keep_mortar_seconds(none)
    saving.keep_mortar_seconds(settle(seconds, min_mortar_seconds, max_mortar_seconds, event))
  }

  <label>
    "Mortar sets at"
    <input
      id="mortar-seconds"
      type="number"
      inputmode="numeric"
      aria-label="Mortar sets at"
      aria-describedby="copy-note"
      aria-invalid={is_too_early}
      min={min_mortar_seconds}
      max={max_mortar_seconds}
      value={saving.mortar_seconds.map(seconds => F64(seconds))}
      on.change={choose(value, event)}
    />
    <span class="muted">"s"</span>
  </label>
}
