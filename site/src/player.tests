// What the page tests do and read over and over.
import test_tabs { BrowserTab, css, open_blank_tab, wait }

pub const dead_end = "There’s no way to win from here."

// What the page is opened on. Two tabs with the same `browser` share their storage.
pub data Device {
  width: Int = 1280,
  height: Int = 800,
  pixel_ratio: F64 = 1.0,
  has_touch_screen: Bool = false,
  time_zone: Text? = none,
  browser: Text = "tab",
  is_animated: Bool = false,
}

// Every page test starts here. The tab is set up before the page loads, as a real one is.
pub fn open_on(device: Device) -> BrowserTab {
  tab = open_blank_tab(browser: device.browser)
  tab.resize(device.width, device.height, pixel_ratio: device.pixel_ratio)
  if device.has_touch_screen { tab.add_touch_screen() }
  if device.time_zone is some(zone) { tab.set_time_zone(zone) }
  tab.set_reduced_motion(not device.is_animated)

  // Painting is slow without a GPU, so this asks for few frames.
  tab.set_frame_rate(if device.is_animated { 5 } else { 1 })
  tab.visit("/")
  tab
}

// In this one the lamp glides and moves are acted out, and the first frames have been drawn.
pub fn open_game() -> BrowserTab {
  tab = open_on(Device { is_animated: true })
  wait(400ms)
  tab
}

// Nothing in this one is animated, so `settle` is enough to bring its picture up to date.
pub fn open_still_game() -> BrowserTab { open_on(Device {}) }

// This is a still game too, with its picture drawn.
pub fn open_in_window(width: Int, height: Int, pixel_ratio: F64 = 1.0) -> BrowserTab {
  tab = open_on(Device { width, height, pixel_ratio })
  settle()
  tab
}

// One frame moves the lamp, and the next is sure to show it.
pub fn settle() { wait(2s) }

// In an animated game, this is long enough for the lamp to get to where it's being held.
pub fn let_lamp_glide() { wait(1s) }

// A test's steps take no time, so without this the page could drop the next press as the second
// half of a double one. A new result card is deaf for as long.
pub fn outlast_double_press() { wait(1s) }

// Moves the lamp to each of these hooks, by the numbers on the page. It then waits for the last
// move to be acted out, which outlasts a double press too.
pub fn play(tab: BrowserTab, hooks: [Int]) {
  for hook in hooks { tab.click("Hook {hook}") }
  wait(3s)
}

pub fn caption(tab: BrowserTab) -> Text { tab.texts(css(".caption")).join("") }

pub fn moves(tab: BrowserTab) -> Text { tab.texts(css("aside dd"))[0] }

pub fn lamp_hook(tab: BrowserTab) -> Text { tab.texts(css(".hook[aria-pressed=true]")).join("") }

pub fn hinted(tab: BrowserTab) -> List<Text> { tab.texts(css(".hinted")) }

pub fn best_shown(tab: BrowserTab) -> Text { tab.texts(css("aside dd"))[2] }

pub fn register(tab: BrowserTab) -> List<Text> { tab.texts(css("aside li")) }

pub fn result(tab: BrowserTab) -> Text { tab.texts(css(".stage section p")).join(" ") }

pub fn stars_won(tab: BrowserTab) -> Text { tab.name_of(css(".stage section [role=img]")) }

pub fn title_shown(tab: BrowserTab) -> Text { tab.texts(css("aside h2")).join("") }

pub fn choose_lesson(tab: BrowserTab, title: Str) {
  tab.click("Timetable")
  tab.click(css("dialog button", showing: title))
}

pub fn set_tab(set: Str) -> Text { css("[role=tab]", showing: set) }

pub fn room_button(number: Int) -> Text { css(".room:nth-child({number})") }

pub fn choose_room(tab: BrowserTab, set: Str, number: Int) {
  tab.click("Timetable")
  tab.click(set_tab(set))
  tab.click(room_button(number))
}

pub fn follow_hints(tab: BrowserTab, count: Int) {
  for _ in 0..count {
    tab.click("Hint")
    tab.click(css(".hinted"))
  }
}

// Puts these best scores in the browser, in the form that the page has always saved, and reloads.
pub fn give_scores(tab: BrowserTab, best: [(Text, Int)], last_opened: Str) {
  scores = best.map(((title, count)) => "\"{title}\":{count}").join(",")
  saved = "\{\"best\":\{{scores}},\"last_opened\":\"{last_opened}\"}"
  tab.store(:local, "shadows-skip-class", saved)
  tab.visit("/")
}

// Loads the page afresh at the lesson or room that has this title, with no scores.
pub fn load_puzzle(tab: BrowserTab, title: Str) { give_scores(tab, [], title) }

// The same best score for each room of a set.
pub fn whole_set(set: Str, count: Int) -> List<(Text, Int)> {
  List.filled_by(100, i => ("{set} {i + 1}", count))
}
