// The sounds, which are made of plain tones, and the button that turns them off.
import browser
import icons { Icon }
import storage
import ./cues { Cue }

live is_on = storage.slot("sound", true)

// A browser allows sound only after a click or a key press, so this is made by the first of them.
var audio: AudioContext? = none

// Every tone goes out through this, so that they can all be cut off at once.
var outlet: GainNode? = none

// The sound of the roll that wakes the audio waits this long for it.
const time_to_wake = 200ms

// A win climbs this scale, one note further for every ten stickers.
const scale = [523.25, 659.25, 783.99, 1046.5, 1318.5, 1568.0]

// A browser may suspend the audio by itself, so this is called for each press that sets play going.
pub action wake() {
  restart if running

  if not @is_on.value or not window.supports("AudioContext") { return }
  if @audio?.state is none | some(:closed) { @audio = AudioContext() }
  context = @audio else return

  // If the browser refuses, the next press tries again.
  await context.resume() catch _ {}
}

fn is_awake() -> Bool { @audio?.state == :running }

// The audio's clock stops while it's suspended, so what's left of a tone would play on waking.
task cut_off_when_silent {
  restart on @audio, @is_on.value

  context = @audio else return
  loop {
    if not (@is_on.value and is_awake()) and @outlet is some(outlet) {
      outlet.disconnect()
      @outlet = none
    }

    _ = await context.next_statechange()
  }
}

pub action play(cue: Cue, is_by_person: Bool) {
  overlap if running

  if cue == :roll and is_by_person and wake.running {
    await race(() => { await until not wake.running }, () => sleep(time_to_wake))
  }

  play_now(cue, is_by_person)
}

fn play_now(cue: Cue, is_by_person: Bool) {
  claim if not old @is_on.value { tone never called }

  // A tone that's begun while the audio is suspended would play late.
  claim before tone { last is_awake returned true }

  if not (@is_on.value and is_awake()) { return }
  volume = if is_by_person { 0.2 } else { 0.08 }
  match cue {
    :roll => tone(90.0, 190.0, 0.75, volume)
    :rim => tone(620.0, 300.0, 0.08, volume * 1.4)
    :miss => tone(170.0, 60.0, 0.3, volume)
    :win(stickers) => {
      for i, pitch in scale[..min(2 + stickers / 10, scale.size)] {
        tone(pitch, pitch, 0.35, volume, delay: F64(i) * 0.07)
      }
    }
  }
}

// Slides from one pitch to another, in hertz, as it fades away.
fn tone(from: F64, to: F64, seconds: F64, volume: F64, delay: F64 = 0.0) {
  context = @audio else return
  start = context.current_time + delay
  wave = OscillatorNode(context, type: :triangle)
  wave.frequency.set_value_at_time(from, start)
  wave.frequency.exponential_ramp_to_value_at_time(to, start + seconds)
  fader = GainNode(context)
  fader.gain.set_value_at_time(volume, start)
  fader.gain.exponential_ramp_to_value_at_time(0.001, start + seconds)
  wave.connect(fader)
  fader.connect(outlet_of(context))
  wave.start(start)
  wave.stop(start + seconds)
}

fn outlet_of(context: AudioContext) -> GainNode {
  if @outlet is some(outlet) { return outlet }
  fresh = GainNode(context)
  fresh.connect(context.destination)
  @outlet = fresh
  fresh
}

pub view Switch() {
  <button
    class="small icon"
    aria-label="Sound"
    aria-pressed={@is_on.value}
    on.click={
      @is_on.set(not @is_on.value)
      wake()
    }
  >
    <Icon name={if @is_on.value { icons.volume_2 } else { icons.volume_x }}/>
  </button>
}
