// Plays notes, unless the player has turned the sound off.
import browser
import storage
import ./tune { Note }

live muted = storage.slot("shadows-skip-class.muted", false)
pub live is_on = not @muted.value

// A browser allows sound only after a click or a key press, so this is made for the first note.
var audio: AudioContext? = none

// The latest tune's notes all pass through this, so that they can be cut off together.
var outlet: GainNode? = none

// With the sound off, no note has a way to the speakers.
tested claim @is_on or @outlet is none

pub fn toggle() { @muted.set(@is_on) }

// Another tab can turn the sound off too.
task keep_quiet {
  run while not @is_on

  hush()
}

pub fn hush() { Speaker.hush() }

pub fn play(notes: [Note]) {
  claim if not old @is_on { Speaker.play never called }

  if not @is_on or not window.supports("AudioContext") { return }
  Speaker.play(notes)
}

// All that's heard goes through this, so a test can listen in its place.
pub port Speaker {
  play(notes: [Note])
  hush()
}

pub data WebAudio {}

pub WebAudio is Speaker {
  fn play(self, notes: [Note]) {
    claim start_tune(notes) called

    start_tune(notes)
  }

  fn hush(self) { cut_tune_off() }
}

fn cut_tune_off() {
  if @outlet is some(outlet) { outlet.disconnect() }
  @outlet = none
}

fn start_tune(notes: [Note]) {
  claim schedule.calls.size == notes.size

  context = @audio else AudioContext()
  @audio = context
  volume = GainNode(context, gain: 0.16)
  volume.connect(context.destination)
  @outlet = volume
  for note in notes { schedule(context, volume, note) }
}

fn schedule(context: AudioContext, volume: GainNode, note: Note) {
  start = context.current_time + note.at
  end = start + note.length
  tone = OscillatorNode(context, type: :triangle)
  tone.frequency.set_value_at_time(note.from, start)
  tone.frequency.exponential_ramp_to_value_at_time(note.to, start + note.length * 0.6)
  envelope = GainNode(context, gain: 0)
  envelope.gain.set_value_at_time(0, start)
  envelope.gain.linear_ramp_to_value_at_time(1, start + 0.015)
  envelope.gain.exponential_ramp_to_value_at_time(0.01, end)
  tone.connect(envelope)
  envelope.connect(volume)
  tone.start(start)
  tone.stop(end)
}
