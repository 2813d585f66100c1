// The sounds, which are made of plain tones, and the button that turns them off.
import browser
import icons { Icon }
import storage
import ./cues { Cue }

live is_on = storage.slot("sound", true)

// A browser allows sound only after a click or a key press, so this is made for the first roll.
var audio: AudioContext? = none

// A win climbs this scale, one note further for every ten stickers.
const scale = [523.25, 659.25, 783.99, 1046.5, 1318.5, 1568.0]

pub fn play(cue: Cue, is_players: Bool) {
  claim if not old @is_on.value { tone never called }

  if not @is_on.value { return }
  volume = if is_players { 0.2 } else { 0.08 }
  match cue {
    :roll => tone(90.0, 190.0, 0.75, volume)
    :rim => tone(620.0, 300.0, 0.08, volume * 1.4)
    :miss => tone(170.0, 60.0, 0.3, volume)
    :win(stickers) => {
      for i, pitch in scale[..min(2 + stickers / 10, scale.size)] {
        tone(pitch, pitch, 0.35, volume, delay: F64(i) * 0.07)
      }
    }
  }
}

// Slides from one pitch to another, in hertz, as it fades away.
fn tone(from: F64, to: F64, seconds: F64, volume: F64, delay: F64 = 0.0) {
  if @audio is none and window.supports("AudioContext") { @audio = AudioContext() }
  context = @audio else return
  start = context.current_time + delay
  wave = OscillatorNode(context, type: :triangle)
  wave.frequency.set_value_at_time(from, start)
  wave.frequency.exponential_ramp_to_value_at_time(to, start + seconds)
  fader = GainNode(context)
  fader.gain.set_value_at_time(volume, start)
  fader.gain.exponential_ramp_to_value_at_time(0.001, start + seconds)
  wave.connect(fader)
  fader.connect(context.destination)
  wave.start(start)
  wave.stop(start + seconds)
}

pub view Switch() {
  <button
    class="small icon"
    aria-label="Sound"
    aria-pressed={@is_on.value}
    on.click={@is_on.set(not @is_on.value)}
  >
    <Icon name={if @is_on.value { icons.volume_2 } else { icons.volume_x }}/>
  </button>
}
