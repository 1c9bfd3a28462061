import test_tabs { css }
import ../helpers { drawn_channels, open_layout, total }

with test_tabs

// Cz to C1 is a sixteenth of the circumference, and the other two pairs are a twentieth.
const sources = "Cz Fpz"
const detectors = "C1 Fp1 Fp2"

test "the chart counts the channels at each size, and choosing one redraws the cap" {
  tab = open_layout(sources, detectors)
  expect tab.texts(css(".bars .count")) == ["1", "1", "1", "3", "3", "3", "3", "3", "3"]
  expect total(tab, "Sources") == "2 of 16" and total(tab, "Detectors") == "3 of 16"
  expect total(tab, "Channels") == "3"
  tab.click("48 cm, 1 channel")
  expect total(tab, "Channels") == "1" and drawn_channels(tab) == 1
  expect tab.count(css("#picture .too-close")) == 2
}

test "the limits decide which pairs are usable, and Undo moves the sliders back" {
  tab = open_layout(sources, detectors)
  tab.click("Instrument")
  tab.type("Longest channel", "30")
  expect tab.texts(css(".bars .count")) == ["1", "1", "1", "2", "2", "2", "2", "2", "2"]
  tab.type("Shortest channel", "29")
  expect tab.is_visible("29 to 30 mm") and drawn_channels(tab) == 0
  tab.click("Undo")
  expect tab.value("Longest channel") == "40" and drawn_channels(tab) == 3
  expect tab.is_disabled("Undo") and tab.is_enabled("Redo")
}

test "a longer channel pushes the reach along" {
  tab = open_layout(sources, detectors)
  tab.click("Instrument")
  tab.type("Reach", "45")
  tab.type("Longest channel", "52")
  expect tab.value("Reach") == "52" and tab.is_visible("52 mm")
}

test "the number of sensors is kept from 1 to 64, and the field shows what was kept" {
  tab = open_layout(sources, detectors)
  tab.click("Instrument")
  for (typed, kept) in [("2", "2"), ("", "2"), ("900", "64"), ("99", "64"), ("-3", "1")] {
    tab.type("Detectors available", typed)
    tab.press("tab")
    expect total(tab, "Sources") == "2 of 16" and total(tab, "Detectors") == "3 of {kept}"
    expect tab.value("Detectors available") == kept
  }
}
