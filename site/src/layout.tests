// The page in windows of different sizes.
import test_tabs { BrowserTab, open_blank_tab }
import ./light { Hook }
import ./pixels { picture }
import ./player { settle }

with test_tabs

// The window has its size before the page loads, as a real one does.
fn open_in_window(width: Int, height: Int, pixel_ratio: F64 = 1.0) -> BrowserTab {
  tab = open_blank_tab()
  tab.set_frame_rate(1)
  tab.set_reduced_motion(true)
  tab.resize(width, height, pixel_ratio: pixel_ratio)
  tab.visit("/")
  settle()
  tab
}

// A new canvas is 300 pixels wide already.
test "the lamp is drawn in a window that's just 300 pixels wide" {
  expect picture(open_in_window(300, 700)).has_lamp(Hook { x: 540, depth: 470 })
}
