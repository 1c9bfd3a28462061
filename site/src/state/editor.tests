import test_tabs { css }
import ../helpers {
  click_holder, drawn_channels, find_holder, open_layout, open_plan, sensor_in, set_study, total,
}
import ../rules/layout { Layout }
import ../rules/limits { Limits }

with test_tabs

test "a click near a holder snaps a sensor into it, and a pair makes a channel" {
  tab = open_layout("", "")
  click_holder(tab, "C3", beside: 9.0)
  tab.click("Detector")
  click_holder(tab, "C1")
  expect sensor_in(tab, "C3") == "S1" and sensor_in(tab, "C1") == "D1"
  expect drawn_channels(tab) == 1

  tab.click("Erase")
  click_holder(tab, "C3")
  expect sensor_in(tab, "C3") == "" and drawn_channels(tab) == 0
}

test "a click on a holder that's taken selects its sensor and adds nothing" {
  tab = open_layout("C3", "")
  tab.click("Detector")
  click_holder(tab, "C3")
  expect tab.is_visible("S1 in C3") and tab.count(css("#picture .sensor")) == 1
  expect tab.is_disabled("Undo")
}

test "the card adds, exchanges and removes a sensor" {
  tab = open_layout("", "")
  find_holder(tab, "cp3")
  expect tab.is_visible("CP3 is empty")
  tab.click("Add detector")
  expect sensor_in(tab, "CP3") == "D1" and tab.is_visible("No source is within reach.")
  tab.click("Make source")
  expect sensor_in(tab, "CP3") == "S1"
  tab.click("Remove")
  expect sensor_in(tab, "CP3") == "" and tab.is_visible("CP3 is empty")
}

test "the card lists what a sensor's light reaches, from the nearest" {
  // On the equator, each 18 degrees are 28 mm.
  tab = open_layout("Cz Fpz", "C1 AF7 F7 Fp2")
  find_holder(tab, "S2")
  expect tab.texts(css(".holder-card li")) == ["D4 28.0 mm channel 2", "D2 56.0 mm stray light"]
}

test "a study's channel keeps its number on a cap where it's too close" {
  tab = open_layout("Fpz C3", "Fp1 C1")
  set_study(tab, 48, 52)
  tab.click("48 cm, 1 channel")
  expect total(tab, "Channels") == "2 1 on every cap"
  expect tab.is_visible("Channel, not usable at 48 cm")
  find_holder(tab, "S1")
  expect tab.texts(css(".holder-card li")) == ["D1 24.0 mm channel 1, too close"]
  expect tab.texts(css(".length")) == ["24.0"]
  find_holder(tab, "S2")
  expect tab.texts(css(".holder-card li")) == ["D2 30.0 mm channel 2"]
}

test "the card has a study's channel even where it's beyond the light's reach" {
  limits = Limits { longest: 30, reach: 30 }
  tab = open_plan(Plan { limits, layout: Layout.of("C3", "C1") })
  set_study(tab, 48, 56)
  tab.click("Flat map")
  find_holder(tab, "D1")
  expect tab.texts(css(".holder-card li")) == ["S1 35.0 mm channel 1, too long"]
  expect tab.texts(css(".length.too-long")) == ["35.0"]
}

test "finding a holder turns the head toward it" {
  tab = open_layout("", "")
  tab.click("3D head")
  expect tab.count(css("[data-holder=PO7]")) == 0
  find_holder(tab, "PO7")
  expect tab.count(css("[data-holder=PO7]")) == 1
}
