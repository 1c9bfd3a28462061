// What a finger does on the head.
import json
import test_tabs { BrowserTab, css, open_blank_tab }
import ./helpers { click_holder, drawn_at, point_to, sensor_in, total }
import ./rules/holders
import ./rules/layout { Layout, Sensor }
import ./rules/plan { Plan }
import ./state/editor { Tool }

with test_tabs

const picture = css("#picture")

// A fresh browser opens Finger tapping, with the Source tool in hand.
fn open_touch_screen(width: Int, height: Int, browser: Str = "finger") -> BrowserTab {
  tab = open_blank_tab(browser: browser)
  tab.add_touch_screen()
  tab.resize(width, height)
  tab.visit("/")
  tab
}

fn tap_holder(tab: BrowserTab, holder: Str) {
  (x, y) = drawn_at(tab, holder)
  tab.finger_down(picture, x, y)
  tab.finger_up()
}

test "a tap only selects a sensor, though its card opens under the finger" {
  tab = open_touch_screen(1024, 768)
  tap_holder(tab, "FC1")
  expect tab.texts(css(".holder-card h2")) == ["S2 in FC1"] and tab.is_disabled("Undo")
  expect total(tab, "Sources") == "9 of 16" and total(tab, "Detectors") == "7 of 16"
  expect total(tab, "Channels") == "20"
  tab.tap("Make detector")
  expect sensor_in(tab, "FC1") == "D8"
}

test "a tap fills a free holder in one step, though its card opens under the finger" {
  (width, height) = each((1180, 820), (1280, 800))
  tab = open_touch_screen(width, height)
  tab.tap("Zoom in")

  // A mouse or a pen that hovers there draws a preview, which the touch lands on and then removes.
  if each(false, true) { point_to(tab, "F3") }
  tap_holder(tab, "F3")
  expect tab.texts(css(".holder-card h2")) == ["S10 in F3"]
  tab.tap("Undo")
  expect sensor_in(tab, "F3") == "" and tab.is_disabled("Undo")
}

// What a press leaves behind: all that shows, the stored plan, and where the keys would go.
fn outcome(tab: BrowserTab) -> (Text, Text?, Bool, Int) {
  rings = tab.count(css(":focus-visible"))
  (tab.screen(), tab.stored(:unsent, "plan"), tab.is_focused("The cap"), rings)
}

test "with any tool and on any screen, a tap does just what a click there does" {
  set_time_limit(3m)
  (tool, width) = each(Tool.all.map(it => (it, 1024)) + [(Tool.detector, 1280), (Tool.erase, 390)])
  var saved = Plan { layout: Layout() }
  for holder in holders.all.filter(holder => holder % 3 != 0) {
    saved.layout.place(Sensor { kind: if holder % 3 == 1 { :source } else { :detector }, holder })
  }

  tabs = ["finger", "mouse"].map(browser => open_touch_screen(width, 768, browser: browser))
  for tab in tabs {
    tab.store(:unsent, "plan", json.encode(saved))
    tab.reload()
    tab.click("Zoom in")
    tab.click(tool.label)
  }

  (finger, mouse) = (tabs[0], tabs[1])

  // The card opens over the picture's upper right.
  under_card = holders.all.map(holder => holders.name(holder)).filter(name => {
    if mouse.count(css("[data-holder={name}]")) == 0 { return false }
    (x, y) = drawn_at(mouse, name)
    150.0 < x < 390.0 and -390.0 < y < -100.0
  })

  expect under_card.size >= 5
  for holder in under_card {
    tap_holder(finger, holder)
    click_holder(mouse, holder)
    mouse.hover(css("h1"))
    expect outcome(finger) == outcome(mouse)
    for tab in tabs { tab.click("Deselect") }
  }
}
