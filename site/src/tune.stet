// The notes that go with a move, in time with its replay.
import ./replay { Replay }

// `at` and `length` are in seconds. The pitch slides from `from` to `to`, in hertz.
pub data Note { at: F64, length: F64, from: F64, to: F64 }

fn steady(at: F64, length: F64, pitch: F64) -> Note { Note { at, length, from: pitch, to: pitch } }

pub fn for_move(replay: Replay) -> List<Note> {
  // The lamp clinks on its hook.
  var notes: List<Note> = [steady(0.0, 0.12, 1568.0)]
  if not replay.report.escaped.is_empty() {
    notes.push(Note { at: 0.2, length: 0.7, from: 392.0, to: 1175.0 })
  }

  // Two voices cross, as the shadows do.
  if not replay.report.swaps.is_empty() {
    at = replay.swaps_start() + 0.2
    notes.push(Note { at, length: 0.55, from: 440.0, to: 659.0 })
    notes.push(Note { at, length: 0.55, from: 659.0, to: 440.0 })
  }

  for i, pitch in closing_pitches(replay) {
    notes.push(steady(replay.length() + 0.1 + F64(i) * 0.13, 0.6, pitch))
  }

  notes
}

fn closing_pitches(replay: Replay) -> List<F64> {
  match replay.after.outcome() {
    :playing => []
    :won => [523.0, 659.0, 784.0, 1047.0]
    :teacher_left => [311.0, 294.0, 220.0]
  }
}
