// Every sound is a few gliding notes, made as it's needed.
import browser
import storage
import ./cues { Cue }

live muting = storage.slot("muted", false)
pub live is_muted = @muting.value

// A browser allows sound only after a click or a key press, so `wake` makes this then.
var audio: AudioContext? = none

pub fn wake() {
  if @audio is none and window.supports("AudioContext") { @audio = AudioContext() }
}

pub fn toggle() { @muting.set(not @is_muted) }

// Each note lasts `seconds`, and ends at `glide` times the pitch that it began on.
data Phrase { pitches: List<F64>, seconds: F64, glide: F64 = 1.0, volume: F64 = 0.1 }

fn phrase_for(cue: Cue) -> Phrase {
  match cue {
    :peep => Phrase { pitches: [1750.0], seconds: 0.16, glide: 1.35, volume: 0.035 }
    :wingbeats => Phrase { pitches: [260.0, 290.0, 320.0, 300.0, 270.0], seconds: 0.1, glide: 0.4 }
    :hooked => Phrase { pitches: [587.0, 880.0], seconds: 0.18 }
    :scented => Phrase { pitches: [233.0, 220.0, 233.0, 220.0], seconds: 0.24, volume: 0.18 }
    :growl => Phrase {
      pitches: [110.0, 125.0, 140.0, 165.0],
      seconds: 0.16,
      glide: 1.3,
      volume: 0.25,
    }
    :egg_lost => Phrase { pitches: [440.0, 349.0, 294.0], seconds: 0.6, glide: 0.97 }
    :fish_taken => Phrase { pitches: [587.0, 740.0, 880.0, 1175.0], seconds: 0.3 }
  }
}

pub fn play(cue: Cue) {
  context = @audio else return
  if @is_muted { return }
  phrase = phrase_for(cue)
  for i, pitch in phrase.pitches {
    play_note(context, phrase, pitch, context.current_time + F64(i) * phrase.seconds / 2.0)
  }
}

fn play_note(context: AudioContext, phrase: Phrase, pitch: F64, start: F64) {
  end = start + phrase.seconds
  tone = OscillatorNode(context, type: :triangle)
  tone.frequency.set_value_at_time(pitch, start)
  tone.frequency.exponential_ramp_to_value_at_time(pitch * phrase.glide, end)
  envelope = GainNode(context)
  envelope.gain.set_value_at_time(0.0, start)
  envelope.gain.linear_ramp_to_value_at_time(phrase.volume, start + 0.02)
  envelope.gain.exponential_ramp_to_value_at_time(0.002, end)
  tone.connect(envelope)
  envelope.connect(context.destination)
  tone.start(start)
  tone.stop(end)
}
