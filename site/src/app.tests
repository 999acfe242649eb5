import test_tabs { open_tab, wait }
import ./pixels { color_at, has_shadow }

with test_tabs

test "the classroom is drawn, with blue sky in its doorway" {
  tab = open_tab("/")
  wait(100ms)
  (sky, wall) = (color_at(tab, 912.0, 110.0), color_at(tab, 820.0, 110.0))
  expect sky.b > sky.r and wall.r > wall.b
}

// The lamp is at 540, and 470 from the wall. So the back row's shadows are 470 / 370 of life size,
// and the front row's are 470 / 240.
test "the first lesson's shadows fall where similar triangles put them" {
  tab = open_tab("/")
  wait(100ms)
  expect has_shadow(tab, :teacher, 334.2, 390.1)
  expect has_shadow(tab, :plain, 477.3, 563.5)
  expect has_shadow(tab, :truant, 664.5, 720.4)
}
