// The player's best scores.
import json { Json }

pub type Stars = Int where 0 <= it <= 3

// The fewest moves that each lesson or room has been won in, by its title, and the one that was
// open last.
pub data Record { best: Map<Text, Int> = Map(), last_opened: Text = "" }
Record is Json

pub fn Record.note_win(edit self, title: Str, moves: Int) {
  claim @best.get(title) == min(moves, old @best.get(title) else moves)

  // Playing again never costs the player a score that they had.
  claim every other, before in old @best { (@best.get(other) else before + 1) <= before }

  // No other puzzle gains, loses or changes a score.
  claim every other: Text { other == title or @best.get(other) == (old @best).get(other) }
  claim @last_opened == old @last_opened

  @best[title] = min(moves, @best.get(title) else moves)
}

pub fn stars_for(moves: Int, par: Int) -> Stars {
  claim (result == 3) == (moves <= par)
  claim (result == 2) == (1 <= moves - par <= 2)

  // Even the slowest win looks different from no win.
  claim result >= 1

  if moves <= par { 3 } else if moves <= par + 2 { 2 } else { 1 }
}

pub fn Record.stars(self, title: Str, par: Int) -> Stars {
  claim result == match @best.get(title) {
    none => 0
    some(moves) if moves <= par => 3
    some(moves) if moves <= par + 2 => 2
    else => 1
  }

  if @best.get(title) is some(moves) { stars_for(moves, par) } else { 0 }
}
