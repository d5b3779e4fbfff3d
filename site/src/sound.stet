// A short tune for each kind of answer, for someone whose eyes are on the box and not the screen.
import browser
import storage
import ./signs { Tone }

const seconds_a_note = 0.11

live preference = storage.slot("sound", false)
pub live is_on = @preference.value

// A browser allows sound only after a key press, so this is made for the first tune.
var audio: AudioContext? = none

pub fn toggle() {
  @preference.set(not @is_on)
  play(:go)
}

fn pitches(tone: Tone) -> List<F64> {
  match tone {
    :go => [660.0, 990.0]
    :park => [520.0]
    :stop => [200.0, 200.0, 200.0]
    :running => [660.0, 830.0, 990.0]
    :damage => [440.0, 310.0]
    :loss => [390.0, 290.0, 195.0]
    :plain => [350.0]
  }
}

pub fn play(tone: Tone) {
  if not @is_on { return }
  if @audio is none and window.supports("AudioContext") { @audio = AudioContext() }
  context = @audio else return
  for at, pitch in pitches(tone) {
    beep(context, pitch, context.current_time + F64(at) * seconds_a_note)
  }
}

fn beep(context: AudioContext, pitch: F64, start: F64) {
  note = OscillatorNode(context, frequency: pitch, type: :square)
  volume = GainNode(context)
  volume.gain.set_value_at_time(0.15, start)
  volume.gain.exponential_ramp_to_value_at_time(0.01, start + seconds_a_note)
  note.connect(volume)
  volume.connect(context.destination)
  note.start(start)
  note.stop(start + seconds_a_note)
}
