import test_tabs { css, open_tab }
import ../helpers { choose, drawn_channels, open_file, open_layout, sensor_in, stored_plan }
import ../rules/examples { Example }
import ../rules/study { Study }

with test_tabs

const sound_file = """
  \{"size": 48, "study": \{"smallest": 46, "largest": 50},
   "limits": \{"shortest": 20, "longest": 33, "reach": 71},
   "kit": \{"sources": 3, "detectors": 5},
   "layout": [\{"kind": "detector", "holder": "Oz"}, \{"kind": "source", "holder": "P10"}],
   "regions": [\{"name": "Top", "hue": 4, "outline":
     \{"corners": [\{"x": 0, "y": 200}, \{"x": 150, "y": -100}, \{"x": -150, "y": -90}]}}]}
  """

const refused = "plan.json isn't a cap plan that this page can open."

test "a plan that's saved as a file opens again" {
  tab = open_layout("Cz", "C1")
  file = helpers.download(tab, "Save as a file")
  expect file.name == "untitled-plan-cap.json"
  choose(tab, "Plan", "New, empty plan")
  expect drawn_channels(tab) == 0
  _ = open_file(tab, file.text(), how: :dropped)
  expect sensor_in(tab, "Cz") == "S1" and drawn_channels(tab) == 1
}

test "a study is kept by a file, a reload and the earlier plans" {
  saved = Example.working_memory.plan().with_study(Study { smallest: 52, largest: 60 })
  tab = helpers.open_plan(saved)
  file = helpers.download(tab, "Save as a file")
  expect file.text().contains(`"study":{"smallest":52,"largest":60}`)

  choose(tab, "Plan", "New, empty plan")
  expect stored_plan(tab).study is none
  if each(true, false) {
    _ = open_file(tab, file.text(), how: :dropped)
  } else {
    choose(tab, "Plan", "Reopen: Working memory, 15 sensors")
  }

  tab.reload()
  tab.type("Plan name", "Again")
  expect stored_plan(tab) == Plan { ..saved, name: "Again" }
}

test "twins stay ticked in a file, after a reload and among the earlier plans" {
  tab = open_tab("/")
  tab.click("Flashing")
  tab.click("Flash twins together")
  file = helpers.download(tab, "Save as a file")
  expect file.text().contains(`"twins":true`)

  choose(tab, "Plan", each("New, empty plan", "Example: Finger tapping"))
  expect not tab.is_checked("Flash twins together")
  if each(true, false) {
    _ = open_file(tab, file.text(), how: :dropped)
  } else {
    choose(tab, "Plan", "Reopen: Finger tapping, 16 sensors")
  }

  expect tab.is_checked("Flash twins together")
  tab.reload()
  tab.click("Flashing")
  expect tab.is_checked("Flash twins together")
}

test "a plan whose size is outside its study opens at the nearer end, from a file or the browser" {
  text = `{"size":56,"study":{"smallest":44,"largest":48},"layout":[]}`
  tab = open_layout("Cz", "C1")
  if each(true, false) {
    _ = open_file(tab, text, how: :dropped)
    expect stored_plan(tab).size == 48
  } else {
    tab.store(:unsent, "plan", text)
    tab.reload()
  }

  expect tab.texts(css(".bars [aria-pressed=true] .size")) == ["48"]
}

test "a file that's no plan at all is refused, and the open plan stays" {
  tab = open_layout("Cz", "C1")
  expect open_file(tab, each("", "[1, 2]", "not a plan"), how: :dropped) == refused
  expect drawn_channels(tab) == 1 and tab.is_disabled("Undo")
}

test "a refused plan file is told what's wrong, and the open plan and Undo stay as they were" {
  (contents, reason) = each(
    (
      `{"layout":[{"kind":"source","holder":"Cz"},{"kind":"detector","holder":"Cz"}]}`,
      " Holder Cz is taken twice.",
    ),
    (`{"layout":[{"kind":"source","holder":"C9"}]}`, " The cap has no holder C9."),
    (`{"size":55,"layout":[]}`, " Its size is 55, but sizes are the even numbers from 44 to 60."),
    (
      `{"study":{"smallest":52,"largest":55},"layout":[]}`,
      " Its study's largest size is 55, but sizes are the even numbers from 44 to 60.",
    ),
    (
      `{"study":{"smallest":60,"largest":52},"layout":[]}`,
      " Its study is from 60 to 52 cm, but the smallest has to be less than the largest.",
    ),
    (
      `{"study":{"smallest":56,"largest":56},"layout":[]}`,
      " Its study is from 56 to 56 cm, but the smallest has to be less than the largest.",
    ),
    ("hello", ""),
  )

  tab = open_layout("Cz", "C1")
  tab.type("Plan name", "Pilot")
  before = stored_plan(tab)
  expect open_file(tab, contents, how: :dropped) == "{refused}{reason}"
  expect stored_plan(tab) == before and drawn_channels(tab) == 1
  tab.click("Undo")
  expect tab.value("Plan name") == "" and tab.is_disabled("Undo")
}

test "a file without twins opens clear, and one where they aren't true or false is refused" {
  ticked = Plan { ..Example.finger_tapping.plan(), twins: :together }
  tab = helpers.open_plan(ticked)
  tab.click("Flashing")
  given = each(`"yes"`, "null")
  text = json.encode(ticked).replace(`"twins":true`, "\"twins\":{given}")
  expect open_file(tab, text, how: :dropped)
    == "{refused} Its “twins” is {given}, but has to be true or false."
  expect stored_plan(tab) == ticked and tab.is_checked("Flash twins together")
  expect tab.is_disabled("Undo")

  _ = open_file(tab, json.encode(ticked).replace(`"twins":true,`, ""), how: :dropped)
  expect stored_plan(tab) == Example.finger_tapping.plan()
  expect not tab.is_checked("Flash twins together")
}

test "whichever value of a plan file is wrong, the message names it and says what's allowed" {
  set_time_limit(3m)
  (path, words) = each(
    ("size", "size|even numbers from 44 to 60"),
    ("study smallest", "study|smallest|even numbers from 44 to 60"),
    ("study largest", "study|largest|even numbers from 44 to 60"),
    ("limits shortest", "shortest|10 to 60"),
    ("limits longest", "longest|10 to 60"),
    ("limits reach", "reach|10 to 100"),
    ("kit sources", "sources|1 to 64"),
    ("kit detectors", "detectors|1 to 64"),
    ("layout 1 kind", "kind|source or detector"),
    ("layout 1 holder", "holder"),
    ("regions 0 hue", "Top|hue|0 to 7"),
    ("regions 0 outline corners 0 x", "Top|corner 1|-1300 to 1300"),
    ("regions 0 outline corners 2 y", "Top|corner 3|-1300 to 1300"),
  )

  tab = open_tab("/")
  for wrong in ["7777", "-7777", "20.5", "1e40", `"Q9"`, "null"] {
    var file = json.parse(sound_file).tree()
    expect file.put_at(path.split(' ').list(), json.parse(wrong).tree())
    message = open_file(tab, file.json())
    expect message.starts_with(refused)
    for word in words.split('|') { expect message.contains(word) }
  }
}

test "a file with a misspelled field is refused, and told its name" {
  text = `{"limits":{"reach":90},"layout":[{"kind":"source","holder":"C3"},`
    + `{"kind":"source","holder":"C2"},{"kind":"detector","holder":"C1"}]}`

  tab = open_tab("/")
  tab.click("Flashing")
  expect open_file(tab, text).starts_with("Opened") and tab.texts(css(".members")) == ["S1", "S2"]
  opened = stored_plan(tab)
  for (right, wrong, name) in [
    (`"reach"`, `"Reach"`, "Reach"),
    (`"reach"`, `"shortes":30,"reach"`, "shortes"),
    (`"limits"`, `"Twins":true,"limits"`, "Twins"),
    (`"limits"`, `"kit":{"source":8},"limits"`, "source"),
    (`"C2"`, `"C2","group":2`, "group"),
  ] {
    message = open_file(tab, text.replace(right, wrong))
    expect message.starts_with(refused) and message.contains("{name}”")
    expect stored_plan(tab) == opened
  }

  expect open_file(tab, `{"Layout":[]}`) == refused
}

test "an unknown field is told before a size that's wrong" {
  expect open_file(open_tab("/"), `{"size":55,"layout":[],"Twins":true}`)
    == "{refused} Its field “Twins” is unknown, and has to be one of: "
      + "name, size, study, twins, limits, kit, layout, regions."
}

test "a file of 2,000,000 bytes opens, and a larger one is refused with no reason" {
  tab = open_tab("/")
  expect open_file(tab, `{"layout":[]}`.pad_end(2_000_001)) == refused and tab.is_disabled("Undo")
  expect open_file(tab, `{"layout":[]}`.pad_end(2_000_000)).starts_with("Opened")
  expect stored_plan(tab) == Plan.empty()
}

test "a file may begin with a byte order mark, and one that isn't UTF-8 is refused with no reason" {
  tab = open_tab("/")
  tab.add_file("plan.json", "application/json", [0xff, 0xfe, '{', 0, '}', 0])
  tab.type(css("input[type=file]"), "plan.json")
  expect helpers.message(tab) == refused
  expect open_file(tab, "\u{feff}\u{feff}" + `{"layout":[]}`) == refused
  expect open_file(tab, "\u{feff}" + `{"layout":[]}`).starts_with("Opened")
}

test "a file opens with all that may be left out missing or null, and so does each saved example" {
  tab = open_tab("/")
  for example in Example.all {
    choose(tab, "Plan", "Example: {example.label}")
    saved = helpers.download(tab, "Save as a file").text()
    for text in [
      `{"layout":[]}`,
      `{"layout":[],"name":null,"study":null,"regions":null,"size":56.0}`,
    ] {
      expect open_file(tab, text).starts_with("Opened") and stored_plan(tab) == Plan.empty()
    }

    expect open_file(tab, saved).starts_with("Opened") and stored_plan(tab) == example.plan()
  }
}

test "wherever a name in a file is misspelled, or one is added, the file is refused and told which" {
  set_time_limit(3m)
  saved = json.encode(json.decode<Plan>(sound_file))
  tab = open_tab("/")
  for at in 0..saved.size {
    // Each name in a saved file follows a brace or a comma.
    if not (saved[at] is '{' | ',' and saved[at + 1] == '"') { continue }
    (head, tail) = (saved.bytes[..at + 2].utf8_lossy(), saved.bytes[at + 2..].utf8_lossy())
    name = tail.cut('"').0
    added = ["null", "7", `{"x":[]}`][at % 3]
    expect open_file(tab, "{head}{name}s\":{added},\"{tail}").contains("{name}s”")
    if name != "layout" { expect open_file(tab, "{head}_{tail}").contains("_{name}”") }
  }

  expect tab.is_disabled("Undo")
}
