import test_tabs { open_tab, role, wait }

test "the classroom is drawn, with blue sky in its doorway" with test_tabs {
  tab = open_tab("/")
  wait(100ms)
  scale = tab.bounding_box(role(:img, "The classroom")).width / 1000.0
  sky = tab.color_at(role(:img, "The classroom"), 912.0 * scale, 110.0 * scale)
  wall = tab.color_at(role(:img, "The classroom"), 820.0 * scale, 110.0 * scale)
  expect sky.b > sky.r and wall.r > wall.b
}
