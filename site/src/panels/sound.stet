// Each mason has a note, rising up the scaffold, so a steady relay plays a round.
import browser
import icons { Icon }
import storage
import ../cues { Cue, cues }
import ../game

// A pentatonic scale, in hertz, has no two notes that clash.
const notes = [261.63, 329.63, 392.0, 440.0, 523.25, 587.33]

// More ticks than this in one frame means that the load was wound on, and not played.
const longest_frame = 60

live is_muted = storage.slot("bricks-up-the-scaffold-muted", false)

// Every note goes through this port, so that a test can listen.
pub port Speaker {
  pluck(frequency: F64, volume: F64, seconds: F64)
}

// A browser allows sound only after a click or a key press, so this is made for the first note.
var audio: AudioContext? = none

pub view SoundButton() {
  task listen {
    run while game.mode == :playing and not @is_muted.value

    loop {
      since = game.relay.now
      _ = await Window.next_frame()
      if game.relay.now - since > longest_frame { continue }
      for cue in cues(game.relay, since) { sound(cue) }
    }
  }

  <button
    class="ghost icon"
    aria-label="Sound"
    aria-pressed={not @is_muted.value}
    on.click={@is_muted.set(not @is_muted.value)}
  >
    <Icon name={if @is_muted.value { icons.volume_x } else { icons.volume_2 }}/>
  </button>
}

fn sound(cue: Cue) {
  match cue {
    :taken(mason) => Speaker.pluck(notes[mason], volume: 0.07, seconds: 0.4)
    :laid => Speaker.pluck(783.99, volume: 0.06, seconds: 0.8)
    :dropped => Speaker.pluck(92.5, volume: 0.25, seconds: 0.25)
    :rang => for overtone in [311.0, 740.0, 1245.0] {
      Speaker.pluck(overtone, volume: 0.05, seconds: 1.8)
    }
  }
}

pub data BrowserSpeaker {}

pub BrowserSpeaker is Speaker {
  fn pluck(self, frequency: F64, volume: F64, seconds: F64) { play(frequency, volume, seconds) }
}

fn play(frequency: F64, volume: F64, seconds: F64) {
  if @audio is none and window.supports("AudioContext") { @audio = AudioContext() }
  context = @audio else return
  now = context.current_time
  tone = OscillatorNode(context, frequency: frequency, type: :triangle)
  fade = GainNode(context)
  fade.gain.set_value_at_time(volume, now)
  fade.gain.exponential_ramp_to_value_at_time(0.001, now + seconds)
  tone.connect(fade)
  fade.connect(context.destination)
  tone.start(now)
  tone.stop(now + seconds)
}
