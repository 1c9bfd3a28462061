// The earlier plans in the Plan menu, as they're put aside and reopened.
import test_tabs { BrowserTab, css, open_tab }
import ./helpers { choose, find_holder }

with test_tabs

fn add_source(tab: BrowserTab, holder: Str) {
  find_holder(tab, holder)
  tab.click("Add source")
}

fn make_plan(tab: BrowserTab, name: Str) {
  choose(tab, "Plan", "New, empty plan")
  tab.type("Plan name", name)
  add_source(tab, "C4")
}

fn reopen(tab: BrowserTab, name: Str) { choose(tab, "Plan", css(".earlier", showing: " {name},")) }

fn listed(tab: BrowserTab) -> List<Text> {
  tab.click("Plan")
  lines = tab.texts(css(".earlier"))
  tab.press("escape")
  lines
}

fn lines_for(numbers: [Int]) -> List<Text> { numbers.map(number => "Reopen: P{number}, 1 sensor") }

// P11 is open, and the list is full.
fn make_eleven() -> BrowserTab {
  tab = open_tab("/")
  for number in 1..=11 { make_plan(tab, "P{number}") }
  expect listed(tab) == lines_for([10, 9, 8, 7, 6, 5, 4, 3, 2, 1])
  tab
}

test "a reopened plan leaves a full list as the open one joins it" {
  set_time_limit(2m)
  tab = make_eleven()
  reopen(tab, "P5")
  expect listed(tab) == lines_for([11, 10, 9, 8, 7, 6, 4, 3, 2, 1])
}

test "Undo of a reopening loses neither plan, even after a reload" {
  set_time_limit(2m)
  tab = make_eleven()
  reopen(tab, "P1")
  tab.click("Undo")
  tab.reload()
  expect tab.value("Plan name") == "P11"
  expect listed(tab) == lines_for([1, 10, 9, 8, 7, 6, 5, 4, 3, 2])
}

test "a twelfth plan drops the oldest, and no other" {
  set_time_limit(2m)
  tab = make_eleven()
  make_plan(tab, "P12")
  expect listed(tab) == lines_for([11, 10, 9, 8, 7, 6, 5, 4, 3, 2])
}

test "going back and forth between two plans leaves no old copies of them" {
  set_time_limit(2m)
  tab = open_tab("/")
  for name in ["Thesis", "Motor", "Visual"] { make_plan(tab, name) }
  for visit in 0..9 {
    reopen(tab, if visit % 2 == 0 { "Motor" } else { "Visual" })
    add_source(tab, ["Fz", "Cz", "Pz", "Oz", "C3"][visit / 2])
  }

  expect tab.value("Plan name") == "Motor" and tab.texts(css(".totals dd"))[0] == "6 of 16"
  expect listed(tab) == ["Reopen: Visual, 5 sensors", "Reopen: Thesis, 1 sensor"]
}
