// Soft chimes. In flight the pitch follows the chick's height, so every route is a little tune.
import browser
import storage

const pentatonic = [0, 2, 4, 7, 9]
const lowest_hertz = 196.0

live muted = storage.slot("muted", false)

pub live is_on = not @muted.value

// A browser allows sound only after a click or a key press, so this is made for the first note.
var audio: AudioContext? = none

pub fn toggle() { @muted.set(@is_on) }

// A tab that the browser has frozen doesn't hear what the others save.
task catch_up {
  loop {
    await Window.wait_for(["visibilitychange", "pageshow"])
    @muted.read_again()
  }
}

// The more lift that a new tile gives, the higher its note.
pub fn chime_tile(lift: Int) { chime([3 + lift]) }

pub fn chime_spot(height: Int, has_plume: Bool) {
  chime([height])
  if has_plume { chime([13, 15]) }
}

pub fn chime_landing(is_across: Bool) {
  if is_across { chime([5, 7, 8, 10, 12, 13, 15]) } else { chime([5, 8, 10]) }
}

// Plays the notes for these heights, one after another.
fn chime(heights: [Int]) {
  if not @is_on { return }
  if @audio is none and window.supports("AudioContext") { @audio = AudioContext() }
  context = @audio else return
  for i, height in heights {
    ring(context, pitch(height), context.current_time + 0.1 * F64(i))
  }
}

fn pitch(height: Int) -> F64 {
  note = height.clamp(0, 17)
  lowest_hertz * 2.0.pow(F64(note / 5 * 12 + pentatonic[note % 5]) / 12.0)
}

expect pitch(5) == 2.0 * pitch(0)

fn ring(context: AudioContext, frequency: F64, start: F64) {
  tone = OscillatorNode(context, frequency: frequency, type: :sine)
  volume = GainNode(context, gain: 0.0)
  volume.gain.set_value_at_time(0.0, start)
  volume.gain.linear_ramp_to_value_at_time(0.1, start + 0.015)
  volume.gain.exponential_ramp_to_value_at_time(0.001, start + 0.9)
  tone.connect(volume)
  volume.connect(context.destination)
  tone.start(start)
  tone.stop(start + 0.9)
}
