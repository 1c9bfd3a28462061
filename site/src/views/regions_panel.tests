import test_tabs { BrowserTab, css, open_tab }
import ../helpers {
  choose, drawn_gaps, let_messages_go, message, open_file, open_layout, open_plan, point_to,
  set_study, show_checks, stored_plan, total,
}
import ../rules/examples { Example }
import ../rules/layout { Layout }
import ../rules/plan { Kit, Plan }
import ../rules/regions { Outline, Preset }
import ../samples { circle, drawn }

with test_tabs

fn draw_through(tab: BrowserTab, names: [Str]) {
  tab.click("Outline")
  point_to(tab, names[0])
  tab.pointer_down()
  for name in names[1..] { point_to(tab, name) }
  tab.pointer_up()
}

test "a region shows the share that's covered, the area that's missed, and a dot for each gap" {
  // The region's radius is 24 degrees and the channel's is 11.25, so it covers 22% of 43.2 cm².
  // Its eight rings have 200 spots of 0.218 cm² each, and 78% of those are 156.
  var saved = Plan { layout: Layout.of("Cz", "C2") }
  saved.add_region(drawn(circle(24.0)))
  tab = open_plan(saved)
  tab.click("Flat map")
  expect tab.texts(css(".percent")) == ["22%"] and total(tab, "Covered") == "22%"
  expect tab.texts(css(".regions .gap"))[0].starts_with("34.0 cm² missed")
  expect drawn_gaps(tab) == 156

  // On a 48 cm head, each spot is 0.16 cm².
  tab.click("48 cm, 1 channel")
  expect tab.texts(css(".regions .gap"))[0].starts_with("25.0 cm² missed")
}

test "a study's shares and dots are the same on every cap, and its areas are the chosen cap's" {
  // The worst cap by itself has 81%, and the channels that every cap has give 63%.
  tab = open_plan(Example.working_memory.plan())
  tab.click("Flat map")
  set_study(tab, 52, 60)
  dots = drawn_gaps(tab)
  for size in [52, 54, 56, 58, 60] {
    tab.click(css("[data-size='{size}']"))
    expect tab.texts(css(".percent")) == ["77%"] and total(tab, "Covered") == "77%"
    expect drawn_gaps(tab) == dots

    // A spot is 3 degrees square.
    area = F64(dots * size * size) / 14400.0
    expect tab.texts(css(".regions .gap"))[0].starts_with("{area.to_fixed(1)} cm² missed")
  }

  set_study(tab, 54, 58)
  expect total(tab, "Channels") == "22 18 on every cap" and total(tab, "Covered") == "90%"
}

test "where regions overlap, the total counts the overlap once" {
  var saved = Plan { layout: Layout.of("Cz", "C1 C2 FCz CPz") }
  saved.add_region(drawn(circle(12.0)))
  saved.add_region(drawn(circle(45.0)))
  tab = open_plan(saved)
  [inner, outer] = tab.texts(css(".percent")) else panic("there are two regions")
  expect inner == "100%" and tab.texts(css(".regions .gap"))[0] == "No gaps"
  expect outer == total(tab, "Covered") and outer == "20%"
}

test "an outline that's drawn around a square of channels is fully covered" {
  tab = open_layout("Cz FC2", "FCz C2")
  if each(true, false) {
    tab.click("3D head")
    tab.click("Top")
  }

  expect total(tab, "Covered") == "–"
  draw_through(tab, ["Cz", "FCz", "FC2", "C2"])
  expect tab.value("Name of region 1") == "Region 1" and tab.texts(css(".percent")) == ["100%"]

  tab.click("Options for Region 1")
  tab.click("Copy to the other side")
  expect tab.count(css("#picture .region")) == 2 and drawn_gaps(tab) > 20
}

test "a stroke that encloses nothing says so, and makes no region" {
  tab = open_layout("", "")
  draw_through(tab, ["C3", "Cz", "C4"])
  expect tab.is_visible("That's too small to be a region. Drag a loop around an area.")
  expect tab.count(css(".regions li")) == 0
}

test "a common region is added, renamed and deleted" {
  tab = open_layout("", "")
  for name in ["Visual", "Prefrontal"] {
    tab.click("Add region")
    tab.click(name)
  }

  tab.type("Name of region 2", "Forehead")
  tab.click("Options for Visual")
  tab.click("Delete region")
  expect tab.count(css(".regions li")) == 1 and tab.value("Name of region 2") == "Forehead"
  expect tab.texts(css(".percent")) == ["0%"]
}

test "a ninth region is refused" {
  var saved = Plan.empty()
  for _ in 0..8 { saved.add_region(drawn(circle(10.0))) }
  tab = open_plan(saved)
  tab.click("Flat map")
  draw_through(tab, ["Fz", "F4", "C4"])
  expect tab.is_visible("A plan has room for 8 regions. Delete one first.")
  expect tab.is_disabled("Add region") and tab.count(css(".regions li")) == 8
}

test "Fill the gaps completes the first example in one step" {
  tab = open_tab("/")
  tab.click("Fill the gaps")
  expect tab.texts(css(".percent")) == ["100%", "100%"] and drawn_gaps(tab) == 0
  expect tab.is_visible("Added 2 sensors.") and tab.is_disabled("Fill the gaps")
  tab.click("Undo")
  expect total(tab, "Sources") == "9 of 16" and total(tab, "Detectors") == "7 of 16"
}

test "Fill the gaps fills a study in one step, with the same sensors whichever size is chosen" {
  var saved = Plan.empty()
  saved.add_region(Preset.prefrontal.outline())
  tab = open_plan(saved)
  set_study(tab, 52, 60)
  var proposals = List<Layout>()
  for size in [52, 56, 60] {
    tab.click(css("[data-size='{size}']"))
    before = stored_plan(tab)
    tab.click("Fill the gaps")
    filled = stored_plan(tab)
    proposals.push(filled.layout)
    expect (tab.texts(css(".percent"))[0].strip_suffix("%")?.to_int() else 0) >= 80
    expect filled.spare(:source) >= 0 and filled.spare(:detector) >= 0
    show_checks(tab)
    expect not tab.screen().contains("may dazzle")
    tab.click("Regions")
    tab.click("Undo")
    expect stored_plan(tab) == before and tab.is_visible("Study of 52 to 60 cm")
  }

  expect proposals.all(proposal => proposal == proposals[0])
}

test "Fill the gaps all but covers Left inferior frontal and its copy, in a study" {
  tab = open_plan(Plan.empty())
  set_study(tab, 52, 60)
  choose(tab, "Add region", "Left inferior frontal")
  choose(tab, "Options for Left inferior frontal", "Copy to the other side")
  tab.click("Fill the gaps")
  expect tab.texts(css(".percent")) == ["98%", "98%"]
}

// Whether the plan has just these, each kind in the order of its numbers.
fn has_sensors(tab: BrowserTab, sources: Str, detectors: Str) -> Bool {
  layout = stored_plan(tab).layout
  layout.holders_of(:source) == holders.listed(sources)
    and layout.holders_of(:detector) == holders.listed(detectors)
}

test "Fill the gaps picks its known sensors for Left inferior frontal, and then no more" {
  tab = open_tab("/")
  choose(tab, "Plan", "New, empty plan")
  set_study(tab, 52, 60)
  choose(tab, "Add region", "Left inferior frontal")
  let_messages_go()
  tab.click("Fill the gaps")
  expect has_sensors(tab, "FFC3h FFT7h FCC5h AFF5h", "FTT7h FFC5h FFT9h")
  expect total(tab, "Channels") == "7 7 on every cap" and total(tab, "Covered") == "98%"
  expect message(tab) == "Added 7 sensors. Some gaps remain."

  filled = stored_plan(tab)
  let_messages_go()
  tab.click("Fill the gaps")
  expect stored_plan(tab) == filled
  expect message(tab)
    == "No free holder would close a gap. Try moving a sensor, or allow other channel lengths."
}

test "Fill the gaps picks its known sensors around one that's there, with few to spare" {
  text = `{"layout":[{"kind":"source","holder":"Oz"}],"kit":{"sources":3,"detectors":3},`
    + `"study":{"smallest":52,"largest":60}}`

  tab = open_tab("/")
  _ = open_file(tab, text)
  choose(tab, "Add region", "Visual")
  tab.click("Fill the gaps")
  expect has_sensors(tab, "Oz PO7 PO8", "POz O2 O1")
  expect total(tab, "Channels") == "5 5 on every cap" and total(tab, "Covered") == "73%"
}

test "Fill the gaps says when the instrument has run out of sensors" {
  var saved = Plan { kit: Kit { sources: 1, detectors: 1 }, layout: Layout.of("Cz", "C2") }
  saved.add_region(drawn(circle(45.0)))
  tab = open_plan(saved)
  tab.click("Fill the gaps")
  expect tab.is_visible("Too few sensors are left. Free some, or allow more under Instrument.")
}

test "a region that has no spot to measure isn't given a share" {
  var saved = Plan { layout: Layout.of("C3", "C1") }
  saved.add_region(Outline.rounded_inside("FCC3h FCC3h FCC3h"), name: "Speck")
  tab = open_plan(saved)
  expect tab.texts(css(".regions .gap")) == ["Too small to measure"]
  expect tab.texts(css(".percent")) == ["–"] and total(tab, "Covered") == "–"
  tab.click("Diagram")
  expect tab.texts(css(".region-key")) == ["Speck, too small to measure"]
}

test "a region whose name is blank is called unnamed in the table and on the diagram" {
  tab = open_tab("/")
  tab.type("Name of region 1", "  ")
  tab.click("Channels")
  expect tab.texts(css("tbody tr:first-child td")).has("Unnamed region")
  tab.click("Diagram")
  expect tab.texts(css(".region-key"))
    == ["Unnamed region, 100% covered", "Right motor, 77% covered"]
}
