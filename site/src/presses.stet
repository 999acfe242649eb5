// Drops the second half of a double click or tap, if the first half took its button away. Stet does
// some of this unasked, but only for a click on another control. That leaves out a hook, which acts
// on the press and the release, and a dialog's backdrop.
import browser

// This is as long as the second half of a double click can take to come.
pub const double_press_time = 500ms

// A press is on the same spot if it's within this many pixels, which allows for a fingertip.
const spot_radius = 24.0

// Where in the window a press was let go, and on what.
data Release { x: F64, y: F64, target: Element }

// The latest one, for as long as another press could be its second half.
var recent: Release? = none

// Whether the latest press was such a second half, so that all of its events have to be dropped.
var is_stray = false

// These listeners hear each event before any view does.
task drop_stray_presses {
  window.on_pointerdown(event => note_press(event), capture: true)
  window.on_pointerup(event => note_release(event), capture: true)
  window.on_mousedown(event => drop_if_stray(event), capture: true)
  window.on_click(event => drop_if_stray(event), capture: true)
}

fn note_press(event: browser.PointerEvent) {
  @is_stray = @recent is some(first)
    and (event.client_x - first.x).hypot(event.client_y - first.y) <= spot_radius
    and has_gone(first.target)
  drop_if_stray(event)
}

fn note_release(event: browser.PointerEvent) {
  if @is_stray { return }
  element = event.target_element else return

  // A button can stay while its icon is replaced.
  target = element.closest("button") else element
  remember(Release { x: event.client_x, y: event.client_y, target })
}

action remember(release: Release) {
  restart if running

  @recent = release
  await sleep(double_press_time)
  @recent = none
}

// Whether it has been removed, or a dialog has opened over it.
fn has_gone(element: Element) -> Bool {
  not element.is_connected
    or (document.query_selector("dialog") is some(dialog) and not dialog.contains(element))
}

fn drop_if_stray(event: UIEvent) {
  // A click with no count comes from the keyboard.
  if not @is_stray or (event.type == "click" and event.detail == 0) { return }
  event.prevent_default()
  event.stop_propagation()
}
