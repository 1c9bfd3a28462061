// What a finger does on the head.
import test_tabs { BrowserTab, css, open_blank_tab }
import ./helpers { drawn_at, sensor_in }

with test_tabs

const picture = css("#picture")

// A fresh browser opens Finger tapping, with the Source tool in hand.
fn open_touch_screen(width: Int, height: Int, browser: Str = "finger") -> BrowserTab {
  tab = open_blank_tab(browser: browser)
  tab.add_touch_screen()
  tab.resize(width, height)
  tab.visit("/")
  tab
}

fn tap_holder(tab: BrowserTab, holder: Str) {
  (x, y) = drawn_at(tab, holder)
  tab.finger_down(picture, x, y)
  tab.finger_up()
}

test "a tap only selects a sensor, though its card opens under the finger" {
  tab = open_touch_screen(1024, 768)
  tap_holder(tab, "FC1")
  expect tab.texts(css(".holder-card h2")) == ["S2 in FC1"] and tab.is_disabled("Undo")
  expect tab.texts(css(".totals dd"))[..3] == ["9 of 16", "7 of 16", "20"]
  tab.tap("Make detector")
  expect sensor_in(tab, "FC1") == "D8"
}

test "a tap fills a free holder in one step, though its card opens under the finger" {
  (width, height) = each((1180, 820), (1280, 800))
  tab = open_touch_screen(width, height)
  tab.tap("Zoom in")
  tap_holder(tab, "F3")
  expect tab.texts(css(".holder-card h2")) == ["S10 in F3"]
  tab.tap("Undo")
  expect sensor_in(tab, "F3") == "" and tab.is_disabled("Undo")
}
