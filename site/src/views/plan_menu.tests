import test_tabs { css, open_tab }
import ../helpers { choose, let_messages_go, message, open_layout, sensor_in }

with test_tabs

test "an example replaces the plan, and Undo brings that back" {
  tab = open_layout("Cz", "")
  choose(tab, "Plan", "Example: Infant speech perception")
  expect tab.value("Plan name") == "Infant speech perception" and sensor_in(tab, "Cz") == ""
  expect tab.attribute(css("[data-size='46']"), "aria-pressed") == "true"
  tab.click("Undo")
  expect sensor_in(tab, "Cz") == "S1"
}

test "choosing the example that's already open leaves nothing to undo, and doesn't offer to" {
  tab = open_tab("/")
  choose(tab, "Plan", "Example: Finger tapping")
  expect message(tab) == "Opened “Finger tapping”." and tab.is_disabled("Undo")
  let_messages_go()
  choose(tab, "Plan", "Example: Working memory")
  expect message(tab) == "Opened “Working memory”. Undo brings back the plan before it."
}
