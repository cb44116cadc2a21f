// Every sound is a few sliding tones.
import browser
import storage
import ./day { Day }
import ./news { News }
import ./portrait { charm_to_win }

const ticks_per_shimmer = 14

// A pentatonic scale, in hertz, with a note for each hue.
const notes = [523.25, 587.33, 659.25, 783.99, 880.0, 1046.5]

live setting = storage.slot("sound", true)
pub live is_on = @setting.value

// A browser allows sound only after a click or a key press, so this is made for the first tone.
var audio: AudioContext? = none

pub fn toggle() { @setting.set(not @is_on) }

pub fn accompany(day: Day, happened: [News]) {
  // Each win chimes and each alarm scolds, and nothing else does either.
  claim chime.calls.size == happened.count(item => item.points > 0)
  claim scold.calls.size == happened.count(item => item.points <= 0)

  if day.is_flaring and day.energy % ticks_per_shimmer == 0 { shimmer(day) }
  for item in happened {
    if item.is_win() { chime(notes[Int(item.hue)]) } else { scold() }
  }
}

// His wings hum while he flares, and a note climbs while an admirer is being charmed.
fn shimmer(day: Day) {
  tone(:triangle, 120.0, 100.0, 0.12, 0.08)
  scene = day.scene()
  for i, watcher in day.garden.watchers {
    :admirer(favorite) = watcher.role else continue
    if day.portraits[i].is_won() or scene.sight_from(watcher.perch) != :color(favorite) { continue }
    pitch = notes[Int(favorite)] * (1.0 + F64(day.portraits[i].charm) / F64(charm_to_win))
    tone(:sine, pitch, pitch, 0.15, 0.06)
  }
}

fn chime(root: F64) {
  for i, ratio in [1.0, 1.25, 1.5, 2.0] {
    tone(:sine, root * ratio, root * ratio, 1.1, 0.1, delay: 0.07 * F64(i))
  }
}

fn scold() {
  for i in 0..4 {
    tone(:sawtooth, 1500.0, 500.0, 0.08, 0.05, delay: 0.07 * F64(i))
  }
}

fn tone(wave: OscillatorType, from: F64, to: F64, seconds: F64, loudness: F64, delay: F64 = 0.0) {
  if not @is_on { return }
  if @audio is none and window.supports("AudioContext") { @audio = AudioContext() }
  context = @audio else return
  start = context.current_time + delay
  source = OscillatorNode(context, type: wave)
  source.frequency.set_value_at_time(from, start)
  source.frequency.exponential_ramp_to_value_at_time(to, start + seconds)
  volume = GainNode(context)
  volume.gain.set_value_at_time(0, start)
  volume.gain.linear_ramp_to_value_at_time(loudness, start + 0.01)
  volume.gain.exponential_ramp_to_value_at_time(0.001, start + seconds)
  source.connect(volume)
  volume.connect(context.destination)
  source.start(start)
  source.stop(start + seconds)
}
