// The bar under the picture, which runs the load and counts its bricks.
import icons { Icon }
import ../game
import ../words
import ./sound { SoundButton }

pub view Transport() {
  live is_under_way = game.mode == :paused and game.load?.is_at_end() == false

  <div class="transport">
    <button class="primary" on.click={game.play_or_pause()}>
      if game.mode == :playing {
        <Icon name={icons.pause}/>"Pause"
      } else {
        <Icon name={icons.play}/>
        if @is_under_way { "Carry on" } else { "Start the load" }
      }
    </button>
    <button class="ghost" on.click={game.skip_to_end()}>
      <Icon name={icons.skip_forward}/>"Skip to the end"
    </button>
    <input
      type="range"
      aria-label="Time in the load"
      aria-valuetext={words.seconds(game.relay.now)}
      min="0"
      max={game.load?.end() else 1}
      disabled={game.mode == :planning}
      value={game.time.to_int_clamped()}
      on.input={game.wind_to(value)}
    />
    <span class="clock number">{words.seconds(game.relay.now)}</span>
    <div class="segmented" role="group" aria-label="Speed">
      for speed in [1, 2, 4] {
        <button aria-pressed={game.speed == speed} on.click={game.set_speed(speed)}>
          "{speed}×"
        </button>
      }
    </div>
    <SoundButton/>
  </div>
}

// One block for each of the twenty bricks, sorted by where it is.
pub view TallyBar() {
  <dl class="tally">
    <Count label="Waiting" kind="waiting" count={game.tally.waiting}/>
    <Count label="Held" kind="held" count={game.tally.held}/>
    <Count label="Airborne" kind="airborne" count={game.tally.airborne}/>
    <Count label="Laid" kind="laid" count={game.tally.laid}/>
    <Count label="Dropped" kind="dropped" count={game.tally.dropped}/>
  </dl>
}

view Count(label: Str, kind: Literal, count: Int) {
  <div class={kind}>
    <dt>{label}</dt>
    <dd class="number">"{count}"</dd>
    <dd class="blocks" aria-hidden="true">
      for _ in 0..count { <i></i> }
    </dd>
  </div>
}
