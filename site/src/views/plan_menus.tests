import test_tabs { css }
import ../helpers { choose, open_layout, sensor_in }

with test_tabs

test "an example replaces the plan, and Undo brings that back" {
  tab = open_layout("Cz", "")
  choose(tab, "Plan", "Example: Infant speech perception")
  expect tab.value("Plan name") == "Infant speech perception" and sensor_in(tab, "Cz") == ""
  expect tab.attribute(css("[data-size='46']"), "aria-pressed") == "true"
  tab.click("Undo")
  expect sensor_in(tab, "Cz") == "S1"
}
