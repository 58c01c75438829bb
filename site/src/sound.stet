// A few small sounds, which are made on the spot.
import browser
import icons { Icon }
import storage

// Each is a run of notes, whose pitch in hertz slides from `from` to `to`.
pub table Sound | from: F64 | to: F64 | seconds: F64 | notes: Int {
  stitch        | 700.0     | 1300.0  | 0.05         | 3
  refusal       | 160.0     | 110.0   | 0.14         | 2
  puff          | 90.0      | 260.0   | 0.35         | 1
  kick          | 170.0     | 45.0    | 0.2          | 1
  cheer         | 523.0     | 530.0   | 0.16         | 4
}

live is_on = storage.slot("sound", true)

// A browser allows sound only after a click or a key press, so this is made for the first note.
var audio: AudioContext? = none

pub view SoundButton() {
  <button
    aria-label="Sound"
    data-tip="Sound"
    aria-pressed={@is_on.value}
    on.click={@is_on.set(not @is_on.value)}
  >
    <Icon name={if @is_on.value { icons.volume_2 } else { icons.volume_x }}/>
  </button>
}

pub fn play(sound: Sound) {
  if not @is_on.value { return }
  if @audio is none and window.supports("AudioContext") { @audio = AudioContext() }
  context = @audio else return

  for note in 0..sound.notes {
    start = context.current_time + F64(note) * sound.seconds
    rise = 1.0 + 0.25 * F64(note)
    tone = OscillatorNode(context, type: :triangle)
    tone.frequency.set_value_at_time(sound.from * rise, start)
    tone.frequency.exponential_ramp_to_value_at_time(sound.to * rise, start + sound.seconds)
    volume = GainNode(context)
    volume.gain.set_value_at_time(0.12, start)
    volume.gain.exponential_ramp_to_value_at_time(0.002, start + sound.seconds)
    tone.connect(volume)
    volume.connect(context.destination)
    tone.start(start)
    tone.stop(start + sound.seconds)
  }
}
