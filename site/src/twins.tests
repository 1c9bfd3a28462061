// What "Flash twins together" does to each screen. With it ticked, the groups may be in any order.
import csv
import test_tabs { BrowserTab, css, open_tab, wait }
import ./helpers {
  download, drawn_gaps, open_flashing, open_plan, point_to, set_study, stored_plan,
}
import ./model { Cap }
import ./rules/examples { Example }
import ./rules/plan { Plan }
import ./rules/study { Study }
import ./samples { twins_from, whole_cap }
import ./rules/cap

with test_tabs

const checkbox = "Flash twins together"
const tapping_twins: List<Text> = ["S1 S4 S8 S9", "S2 S3 S7", "S5 S6"]

fn open_example(example: Example) -> BrowserTab {
  tab = open_plan(example.plan())
  tab.click("Flat map")
  tab.click("Flashing")
  tab
}

// The members of each group, in the panel's order.
fn group_members(tab: BrowserTab) -> List<Text> { tab.texts(css(".groups .members")) }

// All that the panel says of how many twins flash together.
fn said(tab: BrowserTab) -> Text { tab.texts(css(".twins")).join(" ") }

fn group_of(source: Str, groups: [Text]) -> Int {
  (groups.find_where(group => group.split(' ').list().has(source)) else panic("it has a group")) + 1
}

fn channel_cells(tab: BrowserTab) -> List<List<Text>> {
  tab.click("Channels")
  csv.rows(download(tab, "Download CSV").text(), ',')[1..]
}

fn counts_by_size(tab: BrowserTab) -> List<Text> {
  tab.click("Cap sizes")
  counts = tab.texts(css("#summary tbody td:nth-child(4)"))
  tab.click("Design")
  counts
}

test "ticking regroups Finger tapping, and one Undo brings back the first groups" {
  tab = open_example(:finger_tapping)
  first: List<Text> = ["S3 S5", "S1 S6 S8", "S2 S4 S7 S9"]
  expect not tab.is_checked(checkbox) and group_members(tab) == first
  expect said(tab) == "No twins flash together."

  tab.click(checkbox)
  expect tab.is_checked(checkbox) and group_members(tab).sorted() == tapping_twins
  expect said(tab) == "4 pairs of twins flash together."
  expect tab.screen().contains("No fewer groups would do")
  expect tab.is_visible("Groups safe at 48 to 60 cm")

  if each(true, false) { tab.click("Undo") } else { tab.press("ctrl+z") }
  expect not tab.is_checked(checkbox) and group_members(tab) == first and tab.is_disabled("Undo")
  tab.click("Redo")
  expect tab.is_checked(checkbox) and group_members(tab).sorted() == tapping_twins

  tab.click(checkbox)
  tab.click("Undo")
  expect tab.is_checked(checkbox)
}

test "the table, the CSV and the diagram give the panel's groups, and channels keep their numbers" {
  tab = open_example(:finger_tapping)
  before = channel_cells(tab)
  tab.click("Design")
  tab.click(checkbox)
  groups = group_members(tab)

  after = channel_cells(tab)
  expect after.size == 20
  expect after.map(cells => cells[..7].join("|")) == before.map(cells => cells[..7].join("|"))
  expect after.all(cells => cells[7] == "{group_of(cells[2], groups)}")
  expect after.all(cells => cells.last() == "48 to 60 cm")
  expect tab.texts(css("tbody td:nth-child(7)")) == after.map(cells => cells[7])

  tab.click("Diagram")
  for i, line in tab.texts(css(".key"))[..9] {
    expect line.starts_with("S{i + 1} ") and line.ends_with("group {group_of("S{i + 1}", groups)}")
  }
}

test "Play lights the twins together" {
  tab = open_example(:finger_tapping)
  tab.click(checkbox)
  tab.click("Play")
  wait(100ms)
  for group in group_members(tab) {
    expect tab.texts(css("#picture .source:not(.dimmed) text")).join(" ") == group
    wait(1s)
  }
}

test "a study with twins has the same groups and files on its smallest and its largest cap" {
  tab = open_example(:finger_tapping)
  tab.click(checkbox)
  set_study(tab, 52, 60)
  [smallest, largest] = [52, 60].map(size => {
    tab.click("Design")
    tab.click(css("[data-size='{size}']"))
    groups = group_members(tab)
    tab.click("Channels")
    table_file = download(tab, "Download CSV")
    tab.click("Diagram")
    (groups, table_file, download(tab, "Download SVG"))
  }) else panic("there are two sizes")

  expect smallest == largest and smallest.0.sorted() == tapping_twins
}

test "twins can take one more group, on every size, and then the groups aren't called the fewest" {
  tab = open_flashing("C3 C4 F1 FC2", "FC3 FC4 Fz")
  expect group_members(tab) == ["S2 S3", "S1 S4"]
  expect counts_by_size(tab) == List.filled(9, "2")

  tab.click(checkbox)
  expect group_members(tab).sorted() == ["S1 S2", "S3", "S4"]
  expect said(tab) == "1 pair of twins flashes together."
  expect not tab.screen().contains("No fewer groups would do")
  expect counts_by_size(tab) == List.filled(9, "3")
}

test "the groups follow a move that makes new twins" {
  tab = open_flashing("C3 FC5 FC6 CP6", "C5 C6")
  tab.click(checkbox)
  expect group_members(tab).sorted() == ["S1 S4", "S2 S3"]
  expect said(tab) == "1 pair of twins flashes together."

  point_to(tab, "CP6")
  tab.pointer_down()
  point_to(tab, "C4")
  tab.pointer_up()
  expect group_members(tab).sorted() == ["S1 S4", "S2 S3"]
  expect said(tab) == "2 pairs of twins flash together."

  tab.click(checkbox)
  expect group_members(tab) == ["S1 S3", "S2 S4"] and said(tab) == "No twins flash together."
}

test "a source on the midline or opposite a detector has no twin, so the panel gives no count" {
  tab = open_flashing("C3 Cz", "C5 FCz C4")
  if each(false, true) { tab.click(checkbox) }
  expect said(tab) == "" and not tab.screen().contains("twins flash")
}

test "twins that reach one detector take turns though it's ticked, and the panel names them" {
  tab = open_flashing("C1 C2 O1 O2", "Cz")
  expect not said(tab).contains("Kept apart")
  tab.click(checkbox)
  groups = group_members(tab)
  expect group_of("S1", groups) != group_of("S2", groups)
  expect group_of("S3", groups) == group_of("S4", groups)
  expect said(tab)
    == "1 pair of twins flashes together. Kept apart, since both reach one detector: S1 and S2."
}

test "twins take turns on all of a study's caps if they reach one detector on the smallest" {
  // Both are 60.0 mm from Cz at 48 cm, and 62.5 mm at 50 cm.
  tab = open_flashing("C3 C4", "Cz")
  tab.click(checkbox)
  set_study(tab, 50, 60)
  expect group_members(tab) == ["S1 S2"] and tab.is_visible("Groups safe at 50 to 60 cm")

  set_study(tab, 48, 60)
  expect group_members(tab).sorted() == ["S1", "S2"] and tab.is_visible("No twins flash together.")
  expect counts_by_size(tab) == ["2", "2", "2", "1", "1", "1", "1", "1", "1"]
}

test "Infant speech perception has its twins together, ticked or not" {
  tab = open_example(:infant_hearing)
  if each(false, true) { tab.click(checkbox) }
  expect group_members(tab).sorted() == ["S1 S2", "S3 S4", "S5 S6"]
  expect said(tab) == "3 pairs of twins flash together."
}

test "the checkbox can be ticked before there are sources, and another tab follows it" {
  tab = open_flashing("", "")
  other = open_tab("/")
  other.click("Flashing")
  tab.click(checkbox)
  expect tab.is_checked(checkbox) and other.is_checked(checkbox)
}

// Every size by itself, and some studies.
fn some_plans() -> List<Plan> {
  studies = [Study { smallest: 44, largest: 60 }, Study { smallest: 52, largest: 58 }]
  cap.sizes.map(size => twins_from(size, size))
    + studies.map(study => twins_from(study.largest + 1, 56).with_study(study))
}

test "the panel counts the model's twins, and every screen has its groups, ticked or not" {
  set_time_limit(3m)
  saved = Plan { ..each(some_plans()), twins: each(:ignored, :together) }
  expected = Cap.of(saved, saved.smallest_size())
  tab = open_plan(saved)
  tab.click("Flashing")
  groups = group_members(tab)
  turns = expected.sources.map(source => group_of(source.label, groups))
  expect groups.sum(group => group.split(' ').list().size) == turns.size
  expect saved.sizes().all(size => Cap.of(saved, size).is_safe(turns))

  together = expected.twins().filter(pair => not pair.are_apart(turns))
  if saved.twins == :together { expect together == expected.free_twins() }
  expect tab.texts(css(".twins span")).join("") == match together.size {
    0 if expected.twins().is_empty() => ""
    0 => "No twins flash together."
    1 => "1 pair of twins flashes together."
    count => "{count} pairs of twins flash together."
  }

  expect tab.count(css(".twins small"))
    == Int(saved.twins == :together and together != expected.twins())
  expect tab.screen().contains("No fewer groups would do.")
    == (groups.size > 1 and groups.size == expected.largest_crowd())
  expect counts_by_size(tab)[(expected.size - 44) / 2] == "{groups.size}"

  tab.click("Channels")
  expect tab.texts(css("tbody td:nth-child(7)"))
    == tab.texts(css("tbody td:nth-child(2)")).map(source => "{group_of(source, groups)}")

  tab.click("Diagram")
  expect tab.texts(css(".key"))[..turns.size] == expected.sources.map(
    source => "{source.label} {source.site.name} · group {group_of(source.label, groups)}"
  )
}

test "the checkbox changes no sensor, channel or gap on the head or in the sidebar" {
  set_time_limit(3m)
  var saved = each(some_plans()[7..])
  saved.add_region(whole_cap())
  tab = open_plan(saved)
  tab.click("Flat map")
  shown = css("#picture .sensor text, .totals dd, .bars .count, .percent")
  before = (tab.texts(shown), tab.attribute(css(".gaps"), "d"))
  expect drawn_gaps(tab) > 0

  for button in ["Flashing", checkbox, "Regions"] { tab.click(button) }
  expect stored_plan(tab) == Plan { ..saved, twins: :ignored }
  expect (tab.texts(shown), tab.attribute(css(".gaps"), "d")) == before
}
