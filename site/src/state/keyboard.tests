import test_tabs { css }
import ../helpers {
  click_holder, drawn_channels, find_holder, open_layout, point_to, sensor_in, stored_plan,
}

with test_tabs

test "a channel can be built with the keys alone" {
  tab = open_layout("", "")
  tab.press_in("The cap", "right")
  expect tab.is_visible("Cz is empty")
  for key in ["enter", "right", "d", "enter"] { tab.press(key) }
  expect sensor_in(tab, "Cz") == "S1" and sensor_in(tab, "C2") == "D1" and drawn_channels(tab) == 1

  tab.press("delete")
  expect drawn_channels(tab) == 0
  tab.press("ctrl+z")
  expect drawn_channels(tab) == 1
  tab.press("escape")
  expect tab.count(css(".holder-card")) == 0
}

test "Shift and an arrow carry a sensor to a free holder" {
  tab = open_layout("Cz", "C1")
  find_holder(tab, "S1")
  tab.press("shift+right")
  expect sensor_in(tab, "C2") == "S1"
  tab.press("shift+left")
  tab.press("shift+left")
  expect sensor_in(tab, "C1") == "D1" and sensor_in(tab, "Cz") == ""
}

test "a letter that's typed in a field picks no tool" {
  tab = open_layout("", "")
  tab.press_in("Plan name", "e")
  expect tab.attribute("Source", "aria-pressed") == "true"
  tab.press_in("The cap", "e")
  expect tab.attribute("Erase", "aria-pressed") == "true"
}

test "Escape drops a drag or an outline, and letting go afterward does nothing" {
  tab = open_layout("Cz", "")
  tab.click(each("Source", "Outline"))
  point_to(tab, "Cz")
  tab.pointer_down()
  for holder in ["Fz", "F4", "C4"] { point_to(tab, holder) }
  tab.press("escape")
  expect sensor_in(tab, "Cz") == "S1" and tab.count(css(".stroke")) == 0
  tab.pointer_up()
  expect tab.is_disabled("Undo")
}

test "a region can be outlined with the keys alone" {
  tab = open_layout("", "")
  tab.press_in("The cap", "o")

  // From Cz to FCz, FC2 and C2, and back.
  for arrow in ["up", "up", "right", "down", "left"] {
    tab.press(arrow)
    tab.press("enter")
  }

  [region] = stored_plan(tab).regions else panic("there's one region")
  expect region.outline.contains(holders.position(holders.called("FCC2h")))
  expect not region.outline.contains(holders.position(holders.called("FCC1h")))
}

test "every tool can change the plan with the keys alone" {
  tab = open_layout("C3", "")
  tab.press_in("The cap", each(Tool.all).shortcut)
  for holder in ["C3", "Fz", "C4", "C3"] {
    find_holder(tab, holder)
    tab.press("enter")
  }

  expect tab.is_enabled("Undo")
}

test "the corners show as they're picked, and Escape or another tool drops them" {
  tab = open_layout("", "")
  tab.click("Outline")
  for holder in ["C3", "Fz", "Fz", "C4"] { click_holder(tab, holder) }
  expect (tab.attribute(css(".corners"), "d") else "").split('M').list().size == 4
  tab.press(each("escape", "s"))
  expect tab.count(css(".corners")) == 0
  tab.press("o")
  click_holder(tab, "C3")
  expect tab.count(css(".corners")) == 1 and tab.is_disabled("Undo")
}
