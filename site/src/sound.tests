import test_tabs
import ./player { lamp_hook, moves, open_game, open_still_game }

type Listener {}

Listener is Speaker {
  fn play(self, _notes: [Note]) {}
  fn hush(self) {}
}

// The pitches that each tune so far has started its notes on.
fn tunes() -> List<List<F64>> {
  Speaker.play.calls.map(call => call.args.notes.map(it => it.from))
}

// Whether the latest tune has been left to play out.
fn is_sounding() -> Bool {
  latest = Speaker.play.calls.last() else return false
  Speaker.hush.calls.all(call => call.start_index < latest.start_index)
}

test "a move plays its notes, until the sound is turned off" with test_tabs, Speaker = Listener {} {
  tab = open_still_game()
  tab.click("Hook 2")
  expect tunes() == [[1568.0, 440.0, 659.0]] and is_sounding()
  tab.click("Sound")
  expect not is_sounding()
  tab.click("Hook 1")
  expect moves(tab) == "2" and tunes().size == 1
}

// In Registration these make a swap, an idle move, a win, a refused move, and then a dead end.
const keys: List<Text> = ["2", "3", "1", "2", "z", "h", "r", "z", "r", "3", "1", "2"]

test "each move has one tune if the sound is on, and nothing else has any"
    with test_tabs, Speaker = Listener {} {
  (is_wanted, tab) = (each(true, false), open_still_game())
  tab.click("Sound")
  tab.reload()
  if is_wanted { tab.click("Sound") }
  var hangs = 0
  for key in keys {
    before = lamp_hook(tab)
    tab.press(key)
    is_move = key.to_int() is not none and lamp_hook(tab) != before
    if is_move { hangs += 1 }
    expect tunes().size == (if is_wanted { hangs } else { 0 })
    if is_move { expect is_sounding() == is_wanted }
  }

  expect hangs == 5 and tunes().all(pitches => not pitches.is_empty())
}

test "turning the sound off in another tab cuts this one's tune short"
    with test_tabs, Speaker = Listener {} {
  tab = open_still_game()
  tab.click("Hook 2")
  expect is_sounding()
  tab.store(:local, "shadows-skip-class.muted", "true")
  expect tab.attribute("Sound", "aria-pressed") == "false" and not is_sounding()
}

// This has the real speaker, so that the claim about its outlet is tried.
test "a tune loses its outlet, whichever tab turns the sound off" with test_tabs {
  (playing, other) = (open_still_game(), open_still_game())
  playing.click("Hook 2")
  (if each(true, false) { playing } else { other }).click("Sound")
  playing.click("Hook 1")
  expect playing.attribute("Sound", "aria-pressed") == "false"
}

test "the sound stays off after a reload" with test_tabs {
  tab = open_game()
  expect tab.attribute("Sound", "aria-pressed") == "true"
  tab.click("Sound")
  tab.reload()
  player.play(tab, [2])
  expect tab.attribute("Sound", "aria-pressed") == "false" and moves(tab) == "1"
}
