// Reads a preview's signs back from the picture.
import test_tabs { TestColor, wait }
import ../pixels { picture }
import ../player { open_game, play }

with test_tabs

// From hook 2 the pair overlaps from 722.7 to 773.2, and from hook 1 Ben's shadow is at 917.
test "a sign is drawn on the wall only while a hook is being tried" {
  tab = open_game()
  tab.hover("Hook 2")
  wait(1s)
  expect picture(tab).color_at(760.0, 262.0) == TestColor { r: 255, g: 207, b: 92, a: 255 }
  tab.hover("Hook 1")
  wait(1s)
  expect picture(tab).color_at(926.0, 264.0) == TestColor { r: 143, g: 227, b: 168, a: 255 }
  play(tab, [2])
  expect picture(tab).shade_at(760.0) != :bare
}
