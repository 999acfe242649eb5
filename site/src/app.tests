import test_tabs { TestColor, css, wait }
import ./pixels { picture }
import ./player { caption, choose_lesson, lesson_title, moves, open_game, play, register, result }

with test_tabs

test "the classroom is drawn, with blue sky in its doorway" {
  tab = open_game()
  (sky, wall) = (picture(tab).color_at(912.0, 110.0), picture(tab).color_at(820.0, 110.0))
  expect sky.b > sky.r and wall.r > wall.b
}

// The lamp is at 540, and 470 from the wall. So the back row's shadows are 470 / 370 of life size,
// and the front row's are 470 / 240.
test "the first lesson's shadows fall where similar triangles put them" {
  tab = open_game()
  expect picture(tab).has_shadow(:teacher, 334.2, 390.1)
  expect picture(tab).has_shadow(:plain, 477.3, 563.5)
  expect picture(tab).has_shadow(:truant, 664.5, 720.4)
}

test "the first lesson is won by a swap and then the door" {
  tab = open_game()
  expect tab.texts(css("aside dl div")) == ["Moves 0", "Par 2", "Your best –"]
  play(tab, [2])
  expect caption(tab) == "Ben and Hana swap shadows."
  expect register(tab)
    == ["Keep Ms Owl’s inside It’s at its own desk.", "Free Hana’s shadow It’s with Ben."]
  play(tab, [1])
  expect caption(tab) == "A truant slips out from Ben’s desk."
  expect register(tab)[1] == "Free Hana’s shadow It’s outside."
  expect result(tab) == "You took 2 moves, and par is 2."
  expect tab.is_disabled("Hook 3")
  tab.click("Next lesson")
  expect lesson_title(tab) == "Passing Notes" and moves(tab) == "0" and tab.is_disabled("Undo")
}

// From hook 3, Ben's desk casts the wide shadow, and Hana's the narrow one.
test "after a swap, each shadow is drawn at its new owner's place and size" {
  tab = open_game()
  play(tab, [2, 3])
  expect picture(tab).has_shadow(:truant, 477.3, 563.5)
    and picture(tab).has_shadow(:plain, 664.5, 720.4)
}

test "letting the teacher's shadow out loses, and the move can be taken back" {
  tab = open_game()
  play(tab, [2, 1])
  tab.click("Next lesson")
  play(tab, [3, 1, 4])
  tab.click("Next lesson")
  play(tab, [1])
  expect result(tab) == "Ms Owl’s shadow got out, and she noticed."
  expect not tab.is_visible("Next lesson")
  tab.click("Take that move back")
  expect moves(tab) == "0" and result(tab) == "" and tab.is_enabled("Hook 2")
}

test "the result waits for the truant to leave, and by then it's gone from the wall" {
  tab = open_game()
  play(tab, [2])
  tab.click("Hook 1")
  wait(400ms)
  expect result(tab) == ""
  wait(3s)
  expect result(tab) != ""
  for x in 20..840 by 40 { expect picture(tab).shade_at(F64(x)) != :truant }
}

test "a restart in the middle of a winning move leaves nothing of it behind" {
  tab = open_game()
  play(tab, [2])
  tab.click("Hook 1")
  wait(800ms)
  tab.click("Restart")
  wait(400ms)
  expect picture(tab).is_gold(693.0, 342.0)
  wait(3s)
  expect result(tab) == "" and picture(tab).has_shadow(:truant, 664.5, 720.4)
}

test "with reduced motion, a move shows at once" {
  tab = open_game()
  tab.set_reduced_motion(true)
  tab.click("Hook 2")
  tab.click("Hook 1")
  expect result(tab) != ""
}

test "the sound stays off after a reload" {
  tab = open_game()
  expect tab.attribute("Sound", "aria-pressed") == "true"
  tab.click("Sound")
  tab.reload()
  play(tab, [2])
  expect tab.attribute("Sound", "aria-pressed") == "false" and moves(tab) == "1"
}

// The badge is at the top right of a desk, and its star is gold at the center.
test "the star on a desk moves to the truant's new owner" {
  tab = open_game()
  expect picture(tab).is_gold(693.0, 342.0) and not picture(tab).is_gold(563.0, 452.5)
  play(tab, [2])
  expect picture(tab).is_gold(563.0, 452.5) and not picture(tab).is_gold(693.0, 342.0)
}

// From hook 2 the pair overlaps from 722.7 to 773.2, and from hook 1 Ben's shadow is at 917.
test "a sign is drawn on the wall only while a hook is being tried" {
  tab = open_game()
  tab.hover("Hook 2")
  wait(1s)
  expect picture(tab).color_at(760.0, 262.0) == TestColor { r: 255, g: 207, b: 92, a: 255 }
  tab.hover("Hook 1")
  wait(1s)
  expect picture(tab).color_at(926.0, 264.0) == TestColor { r: 143, g: 227, b: 168, a: 255 }
  play(tab, [2])
  expect picture(tab).shade_at(760.0) != :bare
}

test "the fullest room fits a phone, and its hooks can be told apart by a finger" {
  tab = open_game()
  tab.resize(360, 700, pixel_ratio: 2.0)
  choose_lesson(tab, "The Last Bell")
  expect not tab.overflows_horizontally(css("html"))
  buttons = tab.bounding_boxes(css(".hook"))
  for i in 1..buttons.size {
    expect buttons[i].width > 35.0 and not buttons[i].overlaps(buttons[i - 1])
  }

  undo = tab.bounding_box("Undo")
  expect undo.y + undo.height < 700.0
}

test "clicking and typing at random never breaks the page" {
  set_time_limit(120s)
  open_game().run_random_steps(80)
}

test "the door's frame runs from 850 to 950, as the rules have it" {
  tab = open_game()
  frame = TestColor { r: 107, g: 65, b: 41, a: 255 }
  expect [847.0, 853.0, 947.0, 953.0].map(x => picture(tab).color_at(x, 150.0) == frame)
    == [false, true, true, false]
}

test "the shade on the floor has the color of the shadow that the desk owns" {
  tab = open_game()
  before = picture(tab).color_at(522.0, 330.0)
  play(tab, [2, 3])
  after = picture(tab).color_at(522.0, 330.0)
  expect before.r > before.b and after.b > after.r
}

test "an escaped truant plays outside, and its last owner is left open-mouthed" {
  tab = open_game()
  tab.resize(1280, 800, pixel_ratio: 2.0)
  wait(400ms)
  (grass, lip) = (picture(tab).color_at(880.0, 268.0), picture(tab).color_at(530.0, 422.3))
  play(tab, [2, 1])
  (truant, mouth) = (picture(tab).color_at(880.0, 268.0), picture(tab).color_at(530.0, 422.3))
  expect grass.g > grass.b and truant.b > truant.g
  expect lip.r > 200 and mouth.r < 130
}

test "How to play explains the homework" {
  tab = open_game()
  tab.click("How to play")
  expect tab.texts(css("dialog h3")) == ["Homework", "Keys"]
  expect tab.has_text(css("dialog"), "Today’s homework")
    and tab.has_text(css("dialog"), "Copy link")
}

test "How to play mentions free moves" {
  tab = open_game()
  tab.click("How to play")
  expect tab.has_text(css("dialog"), "A move is free if no shadow slips out and no pair swaps")
}
