// Every noise is a slide from one pitch to another, which is how plasticine would sound.
import browser
import ./rules/game { Game }
import ./rules/happening { Happening }
import ./rules/ticks { ticks_per_second }
import ./saved

// A browser allows sound only after a click or a key press, so this is made for the first note.
var audio: AudioContext? = none

// Every note goes through this, so unplugging it silences those that have begun or are yet to.
var speaker: GainNode? = none

// Another tab can mute the game too.
task unplug_speaker {
  run while saved.is_muted

  if @speaker is some(plugged) { plugged.disconnect() }
  @speaker = none
}

// There's nowhere for a note to go while the game is muted.
fn plugged_speaker() -> GainNode? {
  if saved.is_muted { return none }
  if @speaker is not none { return @speaker }
  if @audio is none and window.supports("AudioContext") { @audio = AudioContext() }
  context = try @audio
  fresh = GainNode(context)
  fresh.connect(context.destination)
  @speaker = fresh
  fresh
}

// The tuba's part, in semitones above its lowest note.
const bass_line = [0, 7, 3, 7, 0, 7, 3, 6, 5, 8, 3, 7, 2, 5, 7, -1]

fn pitch(semitones: Int) -> F64 { 98.0 * (F64(semitones) / 12.0).exp2() }

fn slide(
  shape: OscillatorType,
  from: F64,
  to: F64,
  seconds: F64,
  volume: F64 = 0.14,
  delay: F64 = 0.0,
) {
  output = plugged_speaker() else return
  context = output.context
  start = context.current_time + delay
  tone = OscillatorNode(context, type: shape)
  tone.frequency.set_value_at_time(from, start)
  tone.frequency.exponential_ramp_to_value_at_time(to, start + seconds)
  muffle = BiquadFilterNode(context, frequency: max(from, to) * 4.0, q: 4.0)
  swell = GainNode(context, gain: 0.0)
  swell.gain.set_value_at_time(0.0, start)
  swell.gain.linear_ramp_to_value_at_time(volume, start + 0.02)
  swell.gain.linear_ramp_to_value_at_time(0.0, start + seconds)
  tone.connect(muffle)
  muffle.connect(swell)
  swell.connect(output)
  tone.start(start)
  tone.stop(start + seconds)
}

fn tune(notes: [Int], gap: F64, sag: F64 = 1.0) {
  for i, note in notes {
    slide(:sawtooth, pitch(note), pitch(note) * sag, gap * 1.5, volume: 0.09, delay: F64(i) * gap)
  }
}

pub fn play_beat(beat: Int) {
  note = bass_line[beat / 2 % bass_line.size]
  if beat % 2 == 0 {
    slide(:sawtooth, pitch(note) * 0.98, pitch(note), 0.18, volume: 0.06)
  } else {
    slide(:triangle, pitch(note + 24), pitch(note + 24), 0.07, volume: 0.03)
  }
}

pub fn play_happening(happening: Happening) {
  match happening {
    :fainted(visitor, chain) => {
      voice = 80_000.0 / visitor.who.height
      slide(:square, pitch(12 + min(chain, 14)), pitch(24 + min(chain, 14)), 0.1, volume: 0.06)
      slide(:sine, voice, voice / 3.0, 0.7, volume: 0.09, delay: 0.15)
      slide(:sine, 150.0, 45.0, 0.16, volume: 0.3, delay: 0.9)
    }
    :pram_loose(_) => slide(:triangle, 600.0, 1500.0, 0.6, volume: 0.08, delay: 0.2)
    :sneezed(_) => slide(:sawtooth, 1100.0, 130.0, 0.25)
    :bounced(breed, _, _) =>
      slide(:triangle, 130.0, 520.0, 0.24, volume: if breed == :you { 0.22 } else { 0.04 })
    :bumped(breed, _) => if breed == :you { slide(:square, 220.0, 80.0, 0.09) }
    :tumbled(breed, _) => if breed == :you { slide(:sine, 1100.0, 160.0, 0.55) }
  }
}

// Plays the cue that's due in this tick, if any. Each stage has one as it begins, and the countdown
// has one for each of its numbers.
pub fn play_cue(game: Game) {
  is_due =
    game.stage_ticks == 0 or (game.stage == :countdown and game.stage_ticks % ticks_per_second == 0)
  if not is_due { return }
  match game.stage {
    :opening => slide(:triangle, 70.0, 260.0, 1.7)
    :seeping => slide(:sawtooth, 120.0, 42.0, 0.8, volume: 0.24)
    :countdown => slide(:triangle, 392.0, 392.0, 0.2)
    :racing if game.has_flying_start => {
      slide(:sawtooth, 196.0, 1568.0, 0.35, volume: 0.1)
      slide(:triangle, 1568.0, 1568.0, 0.3, delay: 0.3)
    }
    :racing => slide(:triangle, 784.0, 784.0, 0.5)
    :over(:home(_)) => tune([12, 16, 19, 24, 19, 24, 28], 0.12)
    :over(_) => tune([10, 9, 8, 7], 0.35, sag: 0.94)
  }
}
