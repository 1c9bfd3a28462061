// The earlier plans in the Plan menu, as they're put aside and reopened.
import json
import random
import test_tabs { BrowserTab, css, open_tab, role }
import ./helpers {
  choose, click_holder, find_holder, open_file, open_layout, open_plan, sensor_in, stored_plan,
  total,
}
import ./rules/plan { Plan }
import ./rules/shelf { Shelf }
import ./samples

with test_tabs

fn add_source(tab: BrowserTab, holder: Str) {
  find_holder(tab, holder)
  tab.click("Add source")
}

fn make_plan(tab: BrowserTab, name: Str) {
  choose(tab, "Plan", "New, empty plan")
  tab.type("Plan name", name)
  add_source(tab, "C4")
}

fn reopen(tab: BrowserTab, name: Str) { choose(tab, "Plan", css(".earlier", showing: " {name},")) }

fn reopen_lines(tab: BrowserTab) -> List<Text> {
  tab.click("Plan")
  lines = tab.texts(css(".earlier"))
  tab.press("escape")
  lines
}

fn lines_for(numbers: [Int]) -> List<Text> { numbers.map(number => "Reopen: P{number}, 1 sensor") }

test "a plan that an example replaced can still be had after a reload" {
  tab = open_layout("Cz", "C1")
  tab.type("Plan name", "Pilot")
  choose(tab, "Plan", "Example: Working memory")
  tab.reload()
  choose(tab, "Plan", "Reopen: Pilot, 2 sensors")
  expect tab.value("Plan name") == "Pilot" and sensor_in(tab, "Cz") == "S1"
}

test "looking through the examples puts only one's own plan aside" {
  tab = open_layout("Cz", "")
  for item in ["Example: Finger tapping", "New, empty plan", "Example: Working memory"] {
    choose(tab, "Plan", item)
  }

  tab.click("Plan")
  expect tab.texts(role(:menuitem))[4..] == ["Reopen: Untitled plan, 1 sensor"]
}

test "the menu says how many earlier plans are kept, above them, once there are any" {
  sentence = "The ten latest are kept. Save a file to keep one for good."
  tab = open_layout("", "")
  click_holder(tab, "Cz")
  tab.click("Plan")
  expect not tab.is_visible(sentence)
  tab.click("Example: Working memory")
  tab.click("Plan")
  expect tab.texts(css("[role=menu] > :not(hr)"))[4..]
    == [sentence, "Reopen: Untitled plan, 1 sensor"]

  // The keys pass over it.
  tab.press("end")
  tab.press("up")
  expect tab.is_focused("Example: Infant speech perception")
}

// P11 is open, and the list is full.
fn make_eleven() -> BrowserTab {
  tab = open_tab("/")
  for number in 1..=11 { make_plan(tab, "P{number}") }
  expect reopen_lines(tab) == lines_for([10, 9, 8, 7, 6, 5, 4, 3, 2, 1])
  tab
}

test "a reopened plan leaves a full list as the open one joins it" {
  set_time_limit(2m)
  tab = make_eleven()
  reopen(tab, "P5")
  expect reopen_lines(tab) == lines_for([11, 10, 9, 8, 7, 6, 4, 3, 2, 1])
}

test "Undo of a reopening loses neither plan, even after a reload" {
  set_time_limit(2m)
  tab = make_eleven()
  reopen(tab, "P1")
  tab.click("Undo")
  tab.reload()
  expect tab.value("Plan name") == "P11"
  expect reopen_lines(tab) == lines_for([1, 10, 9, 8, 7, 6, 5, 4, 3, 2])
}

fn file_of(name: Str) -> Text {
  json.fill(`{"name":?,"layout":[{"kind":"source","holder":"C4"}]}`, name)
}

test "a file that's just the same as an earlier plan reopens it, and Undo swaps the two again" {
  set_time_limit(2m)
  tab = open_tab("/")
  for number in 1..=11 { _ = open_file(tab, file_of("P{number}")) }
  _ = open_file(tab, file_of("P5"))
  expect reopen_lines(tab) == lines_for([11, 10, 9, 8, 7, 6, 4, 3, 2, 1])
  tab.click("Undo")
  expect tab.value("Plan name") == "P11"
  expect reopen_lines(tab) == lines_for([5, 10, 9, 8, 7, 6, 4, 3, 2, 1])
}

test "a plan that Undo of New brings back isn't listed until it's edited" {
  tab = open_tab("/")
  make_plan(tab, "Pilot")
  choose(tab, "Plan", "New, empty plan")
  tab.click("Undo")
  expect reopen_lines(tab).is_empty()
  add_source(tab, "Cz")
  expect reopen_lines(tab) == ["Reopen: Pilot, 1 sensor"]
}

test "a twelfth plan drops the oldest, and no other" {
  set_time_limit(2m)
  tab = make_eleven()
  make_plan(tab, "P12")
  expect reopen_lines(tab) == lines_for([11, 10, 9, 8, 7, 6, 5, 4, 3, 2])
}

test "going back and forth between two plans leaves no old copies of them" {
  set_time_limit(2m)
  tab = open_tab("/")
  for name in ["Thesis", "Motor", "Visual"] { make_plan(tab, name) }
  for visit in 0..9 {
    reopen(tab, if visit % 2 == 0 { "Motor" } else { "Visual" })
    add_source(tab, ["Fz", "Cz", "Pz", "Oz", "C3"][visit / 2])
  }

  expect tab.value("Plan name") == "Motor" and total(tab, "Sources") == "6 of 16"
  expect reopen_lines(tab) == ["Reopen: Visual, 5 sensors", "Reopen: Thesis, 1 sensor"]
}

fn named(name: Str) -> Plan { Plan { ..Plan.empty(), name } }

// Opens a plan beside ten earlier ones, P1 to P10.
fn open_with_full_list(open: Plan) -> BrowserTab {
  tab = open_plan(open)
  tab.store(:unsent, "shelf", json.encode(Shelf {
    plans: List.filled_by(10, i => named("P{i + 1}")),
  }))

  tab.reload()
  tab
}

fn stored_list(tab: BrowserTab) -> List<Text> {
  stored = json.try_decode<Shelf>(tab.stored(:unsent, "shelf") else "") else panic("it's stored")
  stored.plans.map(earlier => earlier.name)
}

// The names of the plans that a reload would find. Only the new, empty plan has none.
fn stored_names(tab: BrowserTab) -> List<Text> {
  Set.of(stored_list(tab) + [stored_plan(tab).name]).keys().filter(name => name != "").sorted()
}

type Step = reopen | rename | start_new

test "whatever came before, reopening, and Undo or Redo of that, loses no plan and leaves no copy" {
  set_time_limit(3m)
  seed = each(0..6)
  tab = open_with_full_list(if seed % 2 == 0 { Plan.empty() } else { named("Open") })
  var rng = random.new(seed), done = List<Step>(), undone = List<Step>()
  for turn in 0..40 {
    (before, left) = (stored_names(tab), stored_plan(tab).name)
    var step = Step.all[rng.below(3)], is_undo = false
    if rng.chance(0.45) and done.pop() is some(last) {
      (step, is_undo) = (last, true)
      tab.click("Undo")
      undone.push(step)
    } else if rng.chance(0.7) and undone.pop() is some(next) {
      step = next
      tab.click("Redo")
      done.push(step)
    } else {
      others = stored_list(tab).filter(name => name != left)
      match step {
        :reopen => reopen(tab, others[rng.below(others.size)])
        :rename if done.last() != :rename => tab.type("Plan name", "Q{turn}")
        :start_new if left != "" => choose(tab, "Plan", "New, empty plan")
        else => continue
      }

      done.push(step)
      undone.clear()
    }

    if step == :reopen {
      expect stored_names(tab) == before and not stored_list(tab).has(stored_plan(tab).name)
    }

    if step == :start_new and not is_undo { expect stored_list(tab).has(left) }
  }
}

test "Undo of a reopening drops no plan, even if the place that it freed has been taken" {
  tab = open_with_full_list(Plan.empty())
  reopen(tab, "P5")
  tab.type("Plan name", "Q")
  choose(tab, "Plan", "New, empty plan")
  for _ in 0..3 { tab.click("Undo") }
  expect stored_list(tab).join(" ") == "P5 Q P1 P2 P3 P4 P6 P7 P8 P9 P10"
  make_plan(tab, "R")
  choose(tab, "Plan", "New, empty plan")
  expect stored_list(tab).join(" ") == "R P5 Q P1 P2 P3 P4 P6 P7 P8"
}

test "a plan that's reopened in one tab leaves the list in another" {
  tab = open_with_full_list(named("Open"))
  other = open_tab("/")
  reopen(tab, "P10")
  reopen(other, "P9")
  expect stored_list(tab).join(" ") == "P10 Open P1 P2 P3 P4 P5 P6 P7 P8"
  expect tab.value("Plan name") == "P9" and tab.is_disabled("Undo")
}

test "reopening with the storage full loses neither plan" {
  tab = open_with_full_list(named("Open"))
  before = stored_names(tab)
  tab.set_storage_full(true)
  reopen(tab, "P10")
  expect tab.value("Plan name") == "P10" and reopen_lines(tab).size == 10
  tab.reload()
  expect stored_names(tab) == before
}

type Opening = empty | example | file
type Mishap = reload | edit_elsewhere | undo_and_redo

test "however plans are replaced, and whatever happens to Undo, each one can be had again" {
  set_time_limit(3m)
  (opening, mishap) = (each(Opening.all), each(Mishap.all))
  tab = open_plan(samples.plan_from(Int(mishap), 52))
  other = open_tab("/")
  var made = List<Plan>()
  for i, opener in [tab, other, tab] {
    opener.type("Plan name", "#{i}")
    made.push(stored_plan(tab))
    match opening {
      :empty => choose(opener, "Plan", "New, empty plan")
      :example => choose(opener, "Plan", "Example: Working memory")
      :file => _ = open_file(opener, json.encode(samples.plan_from(i, 56)), how: :dropped)
    }

    match mishap {
      :reload => opener.reload()
      :edit_elsewhere => (if opener == tab { other } else { tab }).type("Plan name", "x")
      :undo_and_redo => for button in ["Undo", "Redo"] { opener.click(button) }
    }
  }

  for wanted in made {
    tab.click("Plan")
    tab.click(css("[role=menuitem]", showing: wanted.name))
    expect stored_plan(tab) == wanted
  }
}
