// The page in windows of different sizes. site/layout.css has the layouts.
import test_tabs { BoundingBox, BrowserTab, css }
import ./class { Outcome }
import ./helpers { every_puzzle, try_every_move }
import ./light { Hook }
import ./pixels { picture }
import ./player {
  Device, caption, choose_lesson, load_puzzle, open_game, open_in_window, open_on, settle,
}
import ./puzzle { Puzzle }
import ./report

with test_tabs

// A new canvas is 300 pixels wide already.
test "the lamp is drawn in a window that's just 300 pixels wide" {
  expect picture(open_in_window(300, 700)).has_lamp(Hook { x: 540, depth: 470 })
}

fn expect_whole_room(tab: BrowserTab) {
  settle()
  shown = picture(tab)
  expect shown.has_lamp(Hook { x: 540, depth: 470 }) and shown.shade_at(692.0) == :truant
}

test "the whole room is drawn at any size, as the page loads and after the window changes" {
  set_time_limit(120s)
  (width, ratio) = each((240, 1.25), (300, 1.0), (301, 1.0), (390, 3.0), (1400, 2.5))
  tab = open_in_window(width, 900, pixel_ratio: ratio)
  expect_whole_room(tab)
  tab.resize(600, 900)
  expect_whole_room(tab)
}

fn is_in_sight(tab: BrowserTab, target: Str, height: Int) -> Bool {
  tab.bounding_boxes(target).all(box => 0.0 <= box.y and box.y + box.height <= F64(height))
}

test "the hooks are on the first screen of a small phone that's held sideways" {
  expect is_in_sight(open_in_window(667, 375), css(".hook"), 375)
}

// These are on both sides of each width at which the layout changes.
const widths = [360, 568, 667, 760, 761, 1000, 1001, 1920]
const heights = [360, 430, 550, 600, 700, 1080]

test "the whole picture is on the first screen, however wide or short the window is" {
  set_time_limit(120s)
  tab = open_in_window(1280, 800)
  for width in widths {
    for height in heights {
      tab.resize(width, height)
      expect is_in_sight(tab, css("canvas"), height)
      expect not tab.overflows_horizontally(css("html"))
      expect tab.bounding_box("Hook 1").width > 35.0
    }
  }
}

// Otherwise the page would scroll to them, and move under the player's finger.
test "the result's buttons are on the first screen, however wide or short the window is" {
  set_time_limit(120s)
  tab = open_in_window(1280, 800)
  for key in ["2", "1"] { tab.press(key) }
  for width in widths {
    for height in heights {
      tab.resize(width, height)
      expect is_in_sight(tab, css("h1, .stage section button"), height)
    }
  }
}

fn is_inside_window(box: BoundingBox, width: Int, height: Int) -> Bool {
  0.0 <= box.x
    and box.x + box.width <= F64(width)
    and 0.0 <= box.y
    and box.y + box.height <= F64(height)
}

const top_buttons: List<Text> = ["Timetable", "How to play", "Sound"]

test "the three buttons at the top are wholly inside a very narrow window" {
  width = each(280, 300)
  tab = open_in_window(width, 640)
  for name in top_buttons { expect is_inside_window(tab.bounding_box(name), width, 640) }
}

test "nothing at the top is cut off, covered or squeezed, in any window from 280 pixels wide up" {
  set_time_limit(120s)
  tab = open_in_window(1280, 800)
  for width in List.filled_by(16, i => 280 + 5 * i) + widths {
    for height in [360, 640, 1080] {
      tab.resize(width, height)
      buttons = top_buttons.map(name => tab.bounding_box(name))
      expect buttons.all(button => button.width >= button.height)
      boxes = [tab.bounding_box(css("h1"))] + buttons
      for i, box in boxes {
        expect is_inside_window(box, width, height) and not boxes[..i].any(it => it.overlaps(box))
      }

      expect not tab.overflows_horizontally(css("html, .school > header, .school > header > *"))
    }
  }
}

// The title shows that the page hasn't scrolled.
fn expect_game_on_first_screen(tab: BrowserTab, width: Int, height: Int) {
  boxes = tab.bounding_boxes(css("h1, canvas, .caption, aside dl div"))
  expect boxes.size == 6
  for i, box in boxes {
    expect is_inside_window(box, width, height) and not boxes[..i].any(it => it.overlaps(box))
  }
}

test "a phone shows the picture, the caption, Moves and Par without scrolling" {
  (width, height) = each((360, 640), (844, 340))
  tab = open_on(Device { width, height, has_touch_screen: true })
  for (title, par) in [("Registration", 2), ("Easy 8", 3)] {
    load_puzzle(tab, title)
    tab.tap("Hook 2")
    expect tab.texts(css("aside dl div"))[..2] == ["Moves 1", "Par {par}"]
    expect_game_on_first_screen(tab, width, height)
  }
}

// What a move did, in words, and the hooks that lead to it. An idle move's caption says a little
// more than that, but is far from the longest.
data Telling { words: Text, title: Text, hooks: List<Int>, outcome: Outcome }

fn every_telling(puzzle: Puzzle) -> List<Telling> {
  var tellings = List<Telling>()
  try_every_move(puzzle.room, (stop, hook, next) => {
    after = next else return
    (words, outcome) = (report.in_words(stop.class, after), after.outcome())
    tellings.push(Telling { words, title: puzzle.title, hooks: stop.hooks + [hook], outcome })
  })

  tellings
}

// Phones held upright, and then sideways.
const phones = [
  (360, 640), (375, 667), (390, 664), (412, 780), (640, 340), (667, 375), (844, 340), (844, 390),
  (932, 430),
]

test "no caption or card, however long, pushes the game off a phone's first screen" {
  set_time_limit(120s)
  outcome = each(Outcome.all)
  tellings = every_puzzle().flat_map(every_telling).filter(it => it.outcome == outcome)
  longest = tellings.max_by(it => it.words.size) else panic("no move ends that way")
  last = longest.hooks[longest.hooks.size - 1] + 1
  for (width, height) in phones {
    tab = open_on(Device { width, height, has_touch_screen: true })
    load_puzzle(tab, longest.title)
    for hook in longest.hooks[..longest.hooks.size - 1] { tab.press("{hook + 1}") }
    tab.finger_down("Hook {last}", 17.0, 20.0)
    expect caption(tab) == "If you hang it on hook {last}: {longest.words}"
    expect_game_on_first_screen(tab, width, height)
    tab.finger_up()
    expect caption(tab) == longest.words
    expect_game_on_first_screen(tab, width, height)
    tab.close()
  }
}

// Held sideways, the stage reaches in behind the board, and mustn't take its taps.
test "Undo is on a phone's first screen too, and a finger can press it" {
  (width, height) = each((360, 640), (844, 340))
  tab = open_on(Device { width, height, has_touch_screen: true })
  tab.tap("Hook 2")
  expect is_inside_window(tab.bounding_box("Undo"), width, height)
  tab.tap("Undo")
  expect caption(tab) == "The lamp is back on hook 3."
}

test "the fullest room fits a phone, and its hooks can be told apart by a finger" {
  tab = open_game()
  tab.resize(360, 700, pixel_ratio: 2.0)
  choose_lesson(tab, "The Last Bell")
  expect not tab.overflows_horizontally(css("html"))
  buttons = tab.bounding_boxes(css(".hook"))
  for i in 1..buttons.size {
    expect buttons[i].width > 35.0 and not buttons[i].overlaps(buttons[i - 1])
  }

  undo = tab.bounding_box("Undo")
  expect undo.y + undo.height < 700.0
}
