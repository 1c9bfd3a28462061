import test_tabs { BrowserTab, css, open_tab, wait }
import ../helpers { choose, stored_plan }
import ../rules/examples { Example }

with test_tabs

const sound_file = """
  \{"size": 48, "study": \{"smallest": 46, "largest": 50},
   "limits": \{"shortest": 20, "longest": 33, "reach": 71},
   "kit": \{"sources": 3, "detectors": 5},
   "layout": [\{"kind": "detector", "holder": "Oz"}, \{"kind": "source", "holder": "P10"}],
   "regions": [\{"name": "Top", "hue": 4, "outline":
     \{"corners": [\{"x": 0, "y": 200}, \{"x": 150, "y": -100}, \{"x": -150, "y": -90}]}}]}
  """

// Opens a file, and gives the message that follows.
fn try_file(tab: BrowserTab, text: Str) -> Text {
  tab.add_file("plan.json", "application/json", text.bytes)
  tab.type(css("input[type=file]"), "plan.json")
  [message] = tab.texts(css(".toast")) else panic("there's one message")
  wait(1m)
  message.replace(" ×", "")
}

const refused = "plan.json isn't a cap plan that this page can open."

test "whichever value of a plan file is wrong, the message names it and says what's allowed" {
  set_time_limit(3m)
  (path, words) = each(
    ("size", "size|even numbers from 44 to 60"),
    ("study smallest", "study|smallest|even numbers from 44 to 60"),
    ("study largest", "study|largest|even numbers from 44 to 60"),
    ("limits shortest", "shortest|10 to 60"),
    ("limits longest", "longest|10 to 60"),
    ("limits reach", "reach|10 to 100"),
    ("kit sources", "sources|1 to 64"),
    ("kit detectors", "detectors|1 to 64"),
    ("layout 1 kind", "kind|source or detector"),
    ("layout 1 holder", "holder"),
    ("regions 0 hue", "Top|hue|0 to 7"),
    ("regions 0 outline corners 0 x", "Top|corner 1|-1300 to 1300"),
    ("regions 0 outline corners 2 y", "Top|corner 3|-1300 to 1300"),
  )

  tab = open_tab("/")
  for wrong in ["7777", "-7777", "20.5", "1e40", `"Q9"`, "null"] {
    var file = json.parse(sound_file).tree()
    expect file.put_at(path.split(' ').list(), json.parse(wrong).tree())
    message = try_file(tab, file.json())
    expect message.starts_with(refused)
    for word in words.split('|') { expect message.contains(word) }
  }
}

test "a file with a misspelled field is refused, and told its name" {
  text = `{"limits":{"reach":90},"layout":[{"kind":"source","holder":"C3"},`
    + `{"kind":"source","holder":"C2"},{"kind":"detector","holder":"C1"}]}`

  tab = open_tab("/")
  tab.click("Flashing")
  expect try_file(tab, text).starts_with("Opened") and tab.texts(css(".members")) == ["S1", "S2"]
  opened = stored_plan(tab)
  for (right, wrong, name) in [
    (`"reach"`, `"Reach"`, "Reach"),
    (`"reach"`, `"shortes":30,"reach"`, "shortes"),
    (`"limits"`, `"Twins":true,"limits"`, "Twins"),
    (`"limits"`, `"kit":{"source":8},"limits"`, "source"),
    (`"C2"`, `"C2","group":2`, "group"),
  ] {
    message = try_file(tab, text.replace(right, wrong))
    expect message.starts_with(refused) and message.contains("{name}”")
    expect stored_plan(tab) == opened
  }

  expect try_file(tab, `{"Layout":[]}`) == refused
}

test "a file opens with all that may be left out missing or null, and so does each saved example" {
  tab = open_tab("/")
  for example in Example.all {
    choose(tab, "Plan", "Example: {example.label}")
    saved = helpers.download(tab, "Save as a file").text()
    wait(1m)
    for text in [
      `{"layout":[]}`,
      `{"layout":[],"name":null,"study":null,"regions":null,"size":56.0}`,
    ] {
      expect try_file(tab, text).starts_with("Opened") and stored_plan(tab) == Plan.empty()
    }

    expect try_file(tab, saved).starts_with("Opened") and stored_plan(tab) == example.plan()
  }
}

test "a plan that's stored in the browser is read in spite of an unknown field" {
  tab = open_tab("/")
  tab.store(:unsent, "plan", `{"name":"Kept","layout":[],"Twins":true}`)
  tab.store(:unsent, "shelf", `{"plans":[{"name":"Earlier","layout":[],"Twins":true}]}`)
  tab.reload()
  tab.click("Plan")
  expect tab.value("Plan name") == "Kept" and tab.is_visible("Reopen: Earlier, 0 sensors")
}

test "wherever a name in a file is misspelled, or one is added, the file is refused and told which" {
  set_time_limit(3m)
  saved = json.encode(json.decode<Plan>(sound_file))
  tab = open_tab("/")
  for at in 0..saved.size {
    // Each name in a saved file follows a brace or a comma.
    if not (saved[at] is '{' | ',' and saved[at + 1] == '"') { continue }
    (head, tail) = (saved.bytes[..at + 2].utf8_lossy(), saved.bytes[at + 2..].utf8_lossy())
    name = tail.cut('"').0
    added = ["null", "7", `{"x":[]}`][at % 3]
    expect try_file(tab, "{head}{name}s\":{added},\"{tail}").contains("{name}s”")
    if name != "layout" { expect try_file(tab, "{head}_{tail}").contains("_{name}”") }
  }

  expect tab.is_disabled("Undo")
}
