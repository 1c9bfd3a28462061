import test_tabs { css, open_blank_tab, open_tab }
import ../helpers { find_holder, open_layout, sensor_in }

with test_tabs

test "changes are undone and redone one at a time, and outlast a reload" {
  tab = open_layout("C3", "")
  find_holder(tab, "C1")
  tab.click("Add detector")
  tab.click("Make source")
  tab.click("Undo")
  expect sensor_in(tab, "C1") == "D1"
  tab.click("Undo")
  expect sensor_in(tab, "C1") == "" and tab.is_disabled("Undo")
  tab.click("Redo")
  tab.reload()
  tab.click("Flat map")
  expect sensor_in(tab, "C1") == "D1"
}

test "typing a name is one step, and typing after an undo is another" {
  tab = open_layout("", "")
  for name in ["P", "Pi", "Pilot"] { tab.type("Plan name", name) }
  tab.click("Undo")
  expect tab.value("Plan name") == "" and tab.is_disabled("Undo")
  tab.type("Plan name", "Q")
  expect tab.is_enabled("Undo") and tab.is_disabled("Redo")
}

test "two tabs work on one plan, and neither can undo the other's change" {
  first = open_layout("", "")
  second = open_tab("/")
  find_holder(first, "Cz")
  find_holder(second, "C2")
  first.click("Add source")
  second.click("Add detector")
  expect sensor_in(first, "Cz") == "S1" and sensor_in(first, "C2") == "D1"
  expect first.is_disabled("Undo") and second.is_enabled("Undo")
}

test "a tab that hasn't heard of a sensor can't put another in its holder" {
  tab = open_layout("", "")
  find_holder(tab, "Cz")
  tab.store(:unsent, "plan", `{"layout":[{"kind":"detector","holder":"Cz"}]}`, is_heard: false)
  tab.click("Add source")
  expect sensor_in(tab, "Cz") == "D1" and tab.is_visible("Cz already has a sensor.")
}

// Only the area :unsent outlasts a browser that's killed, which a test can't do to its own.
test "a change is stored where a crash can't take it" {
  tab = open_layout("C3", "")
  tab.type("Plan name", "Pilot")
  expect (tab.stored(:unsent, "plan") else "").contains("Pilot")
}

test "a plan that an earlier version of the page stored is taken over" {
  tab = open_blank_tab()
  tab.store(:local, "plan", `{"name":"Old","layout":[{"kind":"source","holder":"C4"}]}`)
  tab.visit("/")
  expect tab.value("Plan name") == "Old" and sensor_in(tab, "C4") == "S1"
  tab.type("Plan name", "New")
  tab.reload()
  expect tab.value("Plan name") == "New" and sensor_in(tab, "C4") == "S1"
}

test "a saved plan that can't be read is reported" {
  tab = open_tab("/")
  expect tab.count(css(".alert")) == 0
  tab.store(each(:unsent, :local), "plan", "\{\"layout\": 7}")
  tab.reload()
  expect tab.is_visible(
    "The plan that was saved in this browser can't be read, so this is an example."
  )

  tab.type("Plan name", "Afresh")
  expect tab.count(css(".alert")) == 0
}

test "a plan that's stored in the browser is read in spite of an unknown field" {
  tab = open_tab("/")
  tab.store(:unsent, "plan", `{"name":"Kept","layout":[],"Twins":true}`)
  tab.store(:unsent, "shelf", `{"plans":[{"name":"Earlier","layout":[],"Twins":true}]}`)
  tab.reload()
  tab.click("Plan")
  expect tab.value("Plan name") == "Kept" and tab.is_visible("Reopen: Earlier, 0 sensors")
}
