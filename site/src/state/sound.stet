// The kitchen's noises, which are a few synthesized notes each.
import browser
import storage

// `spacing` is the time between notes, and `decay` is how long each rings, both in seconds.
pub table Cue | notes: List<F64>                    | spacing: F64 | decay: F64 {
  thud        | [220.0]                             | 0.0          | 0.12
  chop        | [330.0, 300.0, 330.0]               | 0.07         | 0.05
  clink       | [1568.0]                            | 0.0          | 0.15
  splash      | [520.0, 780.0, 620.0, 930.0]        | 0.05         | 0.08
  printer     | [880.0, 880.0, 880.0, 880.0, 880.0] | 0.05         | 0.03
  bell        | [1319.0, 1760.0]                    | 0.1          | 0.9
  footsteps   | [196.0, 233.0, 196.0, 277.0]        | 0.22         | 0.2
  trouble     | [311.0, 294.0, 208.0]               | 0.2          | 0.6
}

// A browser allows sound only after a click or a key press, so this is made for the first cue.
var audio: AudioContext? = none

live muted = storage.slot("muted", false)
pub live is_on = not @muted.value

pub fn toggle() { @muted.set(@is_on) }

pub fn play(cue: Cue) {
  if @is_on { Speaker.play(cue) }
}

// It's a port so that a test can hear what's played.
pub port Speaker {
  play(cue: Cue)
}

pub data BrowserSpeaker {}

pub BrowserSpeaker is Speaker {
  fn play(self, cue: Cue) { synthesize(cue) }
}

fn synthesize(cue: Cue) {
  if @audio is none and window.supports("AudioContext") { @audio = AudioContext() }
  context = @audio else return
  for i, frequency in cue.notes {
    start = context.current_time + F64(i) * cue.spacing
    tone = OscillatorNode(context, frequency: frequency, type: :triangle)
    volume = GainNode(context)
    volume.gain.set_value_at_time(0.15, start)
    volume.gain.exponential_ramp_to_value_at_time(0.001, start + cue.decay)
    tone.connect(volume)
    volume.connect(context.destination)
    tone.start(start)
    tone.stop(start + cue.decay)
  }
}
