import json
import test_tabs { BrowserTab, css, open_tab, role }
import ../helpers {
  choose, click_holder, download, drawn_channels, open_layout, open_plan, sensor_in, stored_plan,
}
import ../rules/study { Study }
import ../samples

with test_tabs

fn drop_file(tab: BrowserTab, contents: [u8]) {
  tab.add_file("plan.json", "application/json", contents)
  tab.drop_files(css("#picture"), ["plan.json"])
}

test "the sensors are mirrored, renumbered and cleared" {
  tab = open_layout("C3", "FC3")
  choose(tab, "Arrange", "Mirror to the other side")
  expect sensor_in(tab, "C4") == "S2" and drawn_channels(tab) == 2
  choose(tab, "Arrange", "Remove all sensors")
  expect drawn_channels(tab) == 0 and tab.is_disabled("Arrange")

  other = open_layout("Oz Fz", "")
  choose(other, "Arrange", "Renumber from the front")
  expect sensor_in(other, "Fz") == "S1" and sensor_in(other, "Oz") == "S2"
}

test "an example replaces the plan, and Undo brings that back" {
  tab = open_layout("Cz", "")
  choose(tab, "Plan", "Example: Infant speech perception")
  expect tab.value("Plan name") == "Infant speech perception" and sensor_in(tab, "Cz") == ""
  expect tab.attribute(css("[data-size='46']"), "aria-pressed") == "true"
  tab.click("Undo")
  expect sensor_in(tab, "Cz") == "S1"
}

test "a plan that's saved as a file opens again" {
  tab = open_layout("Cz", "C1")
  file = download(tab, "Save as a file")
  expect file.name == "untitled-plan-cap.json"
  choose(tab, "Plan", "New, empty plan")
  expect drawn_channels(tab) == 0
  drop_file(tab, file.body)
  expect sensor_in(tab, "Cz") == "S1" and drawn_channels(tab) == 1
}

test "a study is kept by a file, a reload and the earlier plans" {
  saved = Example.working_memory.plan().with_study(Study { smallest: 52, largest: 60 })
  tab = open_plan(saved)
  file = download(tab, "Save as a file")
  expect file.text().contains(`"study":{"smallest":52,"largest":60}`)

  choose(tab, "Plan", "New, empty plan")
  expect stored_plan(tab).study is none
  if each(true, false) {
    drop_file(tab, file.body)
  } else {
    choose(tab, "Plan", "Reopen: Working memory, 15 sensors")
  }

  tab.reload()
  tab.type("Plan name", "Again")
  expect stored_plan(tab) == Plan { ..saved, name: "Again" }
}

test "twins stay ticked in a file, after a reload and among the earlier plans" {
  tab = open_tab("/")
  tab.click("Flashing")
  tab.click("Flash twins together")
  file = download(tab, "Save as a file")
  expect file.text().contains(`"twins":true`)

  choose(tab, "Plan", each("New, empty plan", "Example: Finger tapping"))
  expect not tab.is_checked("Flash twins together")
  if each(true, false) {
    drop_file(tab, file.body)
  } else {
    choose(tab, "Plan", "Reopen: Finger tapping, 16 sensors")
  }

  expect tab.is_checked("Flash twins together")
  tab.reload()
  tab.click("Flashing")
  expect tab.is_checked("Flash twins together")
}

test "a file without twins opens clear, and one where they aren't true or false is refused" {
  ticked = Plan { ..Example.finger_tapping.plan(), twins: :together }
  tab = open_plan(ticked)
  tab.click("Flashing")
  given = each(`"yes"`, "null")
  drop_file(tab, json.encode(ticked).replace(`"twins":true`, "\"twins\":{given}").bytes)
  expect tab.is_visible(
    "plan.json isn't a cap plan that this page can open. Its “twins” is {given}, but has to be true or false."
  )
  expect stored_plan(tab) == ticked and tab.is_checked("Flash twins together")
  expect tab.is_disabled("Undo")

  drop_file(tab, json.encode(ticked).replace(`"twins":true,`, "").bytes)
  expect stored_plan(tab) == Example.finger_tapping.plan()
  expect not tab.is_checked("Flash twins together")
}

test "a plan whose size is outside its study opens at the nearer end, from a file or the browser" {
  text = `{"size":56,"study":{"smallest":44,"largest":48},"layout":[]}`
  tab = open_layout("Cz", "C1")
  if each(true, false) {
    drop_file(tab, text.bytes)
    expect stored_plan(tab).size == 48
  } else {
    tab.store(:unsent, "plan", text)
    tab.reload()
  }

  expect tab.texts(css(".bars [aria-pressed=true] .size")) == ["48"]
}

test "a file that's no plan at all is refused, and the open plan stays" {
  tab = open_layout("Cz", "C1")
  drop_file(tab, each("", "[1, 2]", "not a plan").bytes)
  expect tab.is_visible("plan.json isn't a cap plan that this page can open.")
  expect drawn_channels(tab) == 1 and tab.is_disabled("Undo")
}

test "a refused plan file is told what's wrong, and the open plan and Undo stay as they were" {
  (contents, reason) = each(
    (
      `{"layout":[{"kind":"source","holder":"Cz"},{"kind":"detector","holder":"Cz"}]}`,
      " Holder Cz is taken twice.",
    ),
    (`{"layout":[{"kind":"source","holder":"C9"}]}`, " The cap has no holder C9."),
    (`{"size":55,"layout":[]}`, " Its size is 55, but sizes are the even numbers from 44 to 60."),
    (
      `{"study":{"smallest":52,"largest":55},"layout":[]}`,
      " Its study's largest size is 55, but sizes are the even numbers from 44 to 60.",
    ),
    (
      `{"study":{"smallest":60,"largest":52},"layout":[]}`,
      " Its study is from 60 to 52 cm, but the smallest has to be less than the largest.",
    ),
    (
      `{"study":{"smallest":56,"largest":56},"layout":[]}`,
      " Its study is from 56 to 56 cm, but the smallest has to be less than the largest.",
    ),
    ("hello", ""),
  )

  tab = open_layout("Cz", "C1")
  tab.type("Plan name", "Pilot")
  before = stored_plan(tab)
  drop_file(tab, contents.bytes)
  expect tab.is_visible("plan.json isn't a cap plan that this page can open.{reason}")
  expect stored_plan(tab) == before and drawn_channels(tab) == 1
  tab.click("Undo")
  expect tab.value("Plan name") == "" and tab.is_disabled("Undo")
}

test "a saved plan that can't be read is reported" {
  tab = open_tab("/")
  expect tab.count(css(".alert")) == 0
  tab.store(each(:unsent, :local), "plan", "\{\"layout\": 7}")
  tab.reload()
  expect tab.is_visible(
    "The plan that was saved in this browser can't be read, so this is an example."
  )

  tab.type("Plan name", "Afresh")
  expect tab.count(css(".alert")) == 0
}

test "a plan that an example replaced can still be had after a reload" {
  tab = open_layout("Cz", "C1")
  tab.type("Plan name", "Pilot")
  choose(tab, "Plan", "Example: Working memory")
  tab.reload()
  choose(tab, "Plan", "Reopen: Pilot, 2 sensors")
  expect tab.value("Plan name") == "Pilot" and sensor_in(tab, "Cz") == "S1"
}

type Opening = empty | example | file
type Mishap = reload | edit_elsewhere | undo_and_redo

test "however plans are replaced, and whatever happens to Undo, each one can be had again" {
  set_time_limit(3m)
  (opening, mishap) = (each(Opening.all), each(Mishap.all))
  tab = open_plan(samples.plan_from(Int(mishap), 52))
  other = open_tab("/")
  var made = List<Plan>()
  for i, opener in [tab, other, tab] {
    opener.type("Plan name", "#{i}")
    made.push(stored_plan(tab))
    match opening {
      :empty => choose(opener, "Plan", "New, empty plan")
      :example => choose(opener, "Plan", "Example: Working memory")
      :file => drop_file(opener, json.encode(samples.plan_from(i, 56)).bytes)
    }

    match mishap {
      :reload => opener.reload()
      :edit_elsewhere => (if opener == tab { other } else { tab }).type("Plan name", "x")
      :undo_and_redo => for button in ["Undo", "Redo"] { opener.click(button) }
    }
  }

  for wanted in made {
    tab.click("Plan")
    tab.click(css("[role=menuitem]", showing: wanted.name))
    expect stored_plan(tab) == wanted
  }
}

test "looking through the examples puts only one's own plan aside" {
  tab = open_layout("Cz", "")
  for item in ["Example: Finger tapping", "New, empty plan", "Example: Working memory"] {
    choose(tab, "Plan", item)
  }

  tab.click("Plan")
  expect tab.texts(role(:menuitem))[4..] == ["Reopen: Untitled plan, 1 sensor"]
}

test "the menu says how many earlier plans are kept, above them, once there are any" {
  sentence = "The ten latest are kept. Save a file to keep one for good."
  tab = open_layout("", "")
  click_holder(tab, "Cz")
  tab.click("Plan")
  expect not tab.is_visible(sentence)
  tab.click("Example: Working memory")
  tab.click("Plan")
  expect tab.texts(css("[role=menu] > :not(hr)"))[4..]
    == [sentence, "Reopen: Untitled plan, 1 sensor"]

  // The keys pass over it.
  tab.press("end")
  tab.press("up")
  expect tab.is_focused("Example: Infant speech perception")
}
