import test_tabs { BrowserTab, css, wait }
import ./light { Hook }
import ./pixels { picture }
import ./player { caption, lamp_hook, let_lamp_glide, moves, open_game, play, register }

with test_tabs

const second_hook = "If you hang it on hook 2: Ben and Hana swap shadows."

// Where the pointer has to be, measured from hook 3's button, to carry the lamp from there to x.
fn offset_to(tab: BrowserTab, x: F64) -> F64 {
  40.0 + (x - 540.0) * tab.bounding_box("Hook 3").width / 98.0
}

fn carry_lamp_to(tab: BrowserTab, x: F64) {
  tab.point_at("Hook 3", 40.0, 40.0)
  tab.pointer_down()
  tab.point_at("Hook 3", offset_to(tab, x), 40.0)
}

test "pointing at a hook shows its shadows, and looking away puts them back" {
  tab = open_game()
  tab.hover("Hook 2")
  let_lamp_glide()
  expect caption(tab) == second_hook and moves(tab) == "0"

  // The teacher's desk is 50 right of this hook, and its shadow is 440 / 340 of life size.
  expect picture(tab).has_shadow(:teacher, 386.2, 443.2)
  tab.hover("Restart")
  let_lamp_glide()
  expect picture(tab).has_shadow(:teacher, 334.2, 390.1) and caption(tab) != second_hook
}

test "a shadow that's only held against the door doesn't leave" {
  tab = open_game()
  tab.hover("Hook 1")
  wait(3s)
  expect caption(tab) == "If you hang it on hook 1: An unmarked shadow slips out from Ben’s desk."
  tab.hover("Restart")
  let_lamp_glide()
  expect picture(tab).shade_at(520.0) == :plain
}

test "dragging the lamp past one hook to another is one move" {
  tab = open_game()
  carry_lamp_to(tab, 215.0)
  tab.point_at("Hook 3", offset_to(tab, 360.0), 40.0)
  expect caption(tab) == second_hook and moves(tab) == "0"
  tab.pointer_up()
  expect caption(tab) == "Ben and Hana swap shadows." and moves(tab) == "1"
}

test "a lamp that's dropped between hooks goes back" {
  tab = open_game()
  carry_lamp_to(tab, 440.0)
  expect caption(tab) == "Let go here, and the lamp goes back to hook 3."
  tab.pointer_up()
  let_lamp_glide()
  expect moves(tab) == "0" and picture(tab).has_shadow(:truant, 664.5, 720.4)
}

test "pressing a hook and sliding off it is no move" {
  tab = open_game()
  tab.point_at("Hook 2", 40.0, 40.0)
  tab.pointer_down()
  tab.point_at("Hook 2", 40.0, -300.0)
  tab.pointer_up()
  expect moves(tab) == "0"
}

test "a right click or a double click doesn't add a move" {
  tab = open_game()
  tab.right_click("Hook 1")
  tab.double_click("Hook 2")
  expect moves(tab) == "1" and register(tab)[1] == "Free Hana’s shadow It’s with Ben."
}

test "a finger can tap a hook, and an interrupted touch makes no move" {
  tab = open_game()
  tab.finger_down("Hook 3", 40.0, 40.0)
  tab.finger_move("Hook 3", offset_to(tab, 350.0), 40.0)
  expect caption(tab) == second_hook
  tab.cancel_touch()
  expect moves(tab) == "0" and caption(tab) != second_hook
  tab.tap("Hook 2")
  expect moves(tab) == "1"
}

test "a second finger can't take the lamp from the first" {
  tab = open_game()
  tab.finger_down("Hook 2", 40.0, 40.0)
  tab.finger_down("Hook 1", 40.0, 40.0, finger: 2)
  tab.finger_up(finger: 2)
  expect moves(tab) == "0"
  tab.finger_up()
  expect caption(tab) == "Ben and Hana swap shadows." and moves(tab) == "1"
}

test "the keyboard's focus tries a hook, and Enter hangs the lamp on it" {
  tab = open_game()
  tab.focus("Hook 2")
  expect caption(tab) == second_hook
  tab.press("enter")
  expect moves(tab) == "1"
}

test "a restart while the lamp is held drops it" {
  tab = open_game()
  play(tab, [2, 3])
  carry_lamp_to(tab, 350.0)
  tab.press_in("Restart", "enter")
  tab.pointer_up()
  expect moves(tab) == "0"
}

test "Escape calls off a drag, and letting go afterward does nothing" {
  tab = open_game()
  carry_lamp_to(tab, 350.0)
  tab.press("escape")
  tab.point_at("Hook 3", offset_to(tab, 352.0), 40.0)
  tab.pointer_up()
  expect moves(tab) == "0" and caption(tab) != second_hook
}

test "a drag is called off when the window loses the focus" {
  tab = open_game()
  carry_lamp_to(tab, 350.0)
  expect caption(tab) == second_hook
  tab.hide()
  tab.show()
  tab.pointer_up()
  expect lamp_hook(tab) == "3" and moves(tab) == "0" and tab.is_disabled("Undo")
}

test "picking up the lamp doesn't wait for the last move to be acted out" {
  tab = open_game()
  tab.click("Hook 2")
  tab.point_at("Hook 3", 40.0, 40.0)
  expect caption(tab) == "Ben and Hana swap shadows."
  tab.pointer_down()
  wait(400ms)
  expect caption(tab) == "If you hang it on hook 3: No shadows meet. It’s a free move."
}

// When a window gets the focus back, so does the button that had it last.
fn leave_and_return(tab: BrowserTab) {
  hook = tab.texts(css(".hook:focus")).first() else return
  tab.fire_event("Hook {hook}", "blur")
  tab.fire_event("Hook {hook}", "focus")
}

test "after a drag and a visit to another tab, the lamp is still where it was hung" {
  tab = open_game()
  carry_lamp_to(tab, 350.0)
  tab.pointer_up()
  tab.hover(css("h1"))
  expect tab.is_focused("Hook 3")
  leave_and_return(tab)
  wait(3s)
  expect caption(tab) == "Ben and Hana swap shadows." and moves(tab) == "1"
}

type Gesture = drag | drop_between | slide_off | right_click

test "a hook that a pointer has used and left isn't tried when the window is returned to" {
  set_time_limit(120s)
  tab = open_game()
  match each(Gesture.all) {
    :drag => tab.drag("Hook 3", "Hook 1")
    :drop_between => {
      tab.point_at("Hook 2", 40.0, 40.0)
      tab.pointer_down()
      tab.point_at("Hook 2", 125.0, 40.0)
      tab.pointer_up()
    }
    :slide_off => tab.drag("Hook 1", css("h1"))
    :right_click => tab.right_click("Hook 2")
  }

  tab.hover(css("h1"))
  wait(3s)
  before = tab.screen()
  leave_and_return(tab)
  expect tab.screen() == before and tab.count(css(".tried")) == 0
}

test "a hook that the keyboard is on is tried, after a click and after a visit to another tab" {
  tab = open_game()
  tab.click("Hook 3")
  tab.hover(css("h1"))
  tab.press("shift+tab")
  expect caption(tab) == second_hook
  leave_and_return(tab)
  expect caption(tab) == second_hook
}

// A browser tells even a disabled button about the pointer, though it sends no click.
test "once the lesson is over, the lamp can't be picked up" {
  tab = open_game()
  play(tab, [2, 1])
  zoom = picture(tab).zoom
  tab.point_at(css(".classroom"), 210.0 * zoom, 620.0 * zoom)
  tab.pointer_down()
  tab.point_at(css(".classroom"), 100.0 * zoom, 620.0 * zoom)
  let_lamp_glide()
  expect caption(tab) == "A truant slips out from Ben’s desk."
  expect picture(tab).has_lamp(Hook { x: 210, depth: 420 })
}
