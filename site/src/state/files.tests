import test_tabs { css, open_tab, wait }

with test_tabs

const sound_file = """
  \{"size": 48, "study": \{"smallest": 46, "largest": 50},
   "limits": \{"shortest": 20, "longest": 33, "reach": 71},
   "kit": \{"sources": 3, "detectors": 5},
   "layout": [\{"kind": "detector", "holder": "Oz"}, \{"kind": "source", "holder": "P10"}],
   "regions": [\{"name": "Top", "hue": 4, "outline":
     \{"corners": [\{"x": 0, "y": 200}, \{"x": 150, "y": -100}, \{"x": -150, "y": -90}]}}]}
  """

test "whichever value of a plan file is wrong, the message names it and says what's allowed" {
  set_time_limit(3m)
  (path, words) = each(
    ("size", "size|even numbers from 44 to 60"),
    ("study smallest", "study|smallest|even numbers from 44 to 60"),
    ("study largest", "study|largest|even numbers from 44 to 60"),
    ("limits shortest", "shortest|10 to 60"),
    ("limits longest", "longest|10 to 60"),
    ("limits reach", "reach|10 to 100"),
    ("kit sources", "sources|1 to 64"),
    ("kit detectors", "detectors|1 to 64"),
    ("layout 1 kind", "kind|source or detector"),
    ("layout 1 holder", "holder"),
    ("regions 0 hue", "Top|hue|0 to 7"),
    ("regions 0 outline corners 0 x", "Top|corner 1|-1300 to 1300"),
    ("regions 0 outline corners 2 y", "Top|corner 3|-1300 to 1300"),
  )

  tab = open_tab("/")
  for wrong in ["7777", "-7777", "20.5", "1e40", `"Q9"`, "null"] {
    var file = json.parse(sound_file).tree()
    expect file.put_at(path.split(' ').list(), json.parse(wrong).tree())
    tab.add_file("plan.json", "application/json", file.json().bytes)
    tab.type(css("input[type=file]"), "plan.json")
    [message] = tab.texts(css(".toast")) else panic("there's one message")
    expect message.starts_with("plan.json isn't a cap plan that this page can open.")
    for word in words.split('|') { expect message.contains(word) }
    wait(1m)
  }
}
