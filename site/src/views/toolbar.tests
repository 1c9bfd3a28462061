import test_tabs
import ../helpers { choose, drawn_channels, open_layout, sensor_in }

with test_tabs

test "the sensors are mirrored, renumbered and cleared" {
  tab = open_layout("C3", "FC3")
  choose(tab, "Arrange", "Mirror to the other side")
  expect sensor_in(tab, "C4") == "S2" and drawn_channels(tab) == 2
  choose(tab, "Arrange", "Remove all sensors")
  expect drawn_channels(tab) == 0 and tab.is_disabled("Arrange")

  other = open_layout("Oz Fz", "")
  choose(other, "Arrange", "Renumber from the front")
  expect sensor_in(other, "Fz") == "S1" and sensor_in(other, "Oz") == "S2"
}
