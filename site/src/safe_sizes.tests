// Wherever the flashing groups are given, the page says on which caps they're safe.
import csv
import test_tabs { BrowserTab, css }
import ./helpers { download, open_layout, open_plan, point_to }
import ./model { Cap }
import ./rules/cap { CapSize }
import ./rules/examples { Example }
import ./rules/layout { Layout }
import ./rules/limits { Limits, ReachMm }
import ./rules/plan { Plan }
import ./rules/report
import ./samples { plan_from }

with test_tabs

// What the Flashing panel, the Channels screen and the diagram say, in that order.
fn notices(tab: BrowserTab) -> List<Text> {
  ["Flashing", "Channels", "Diagram"].flat_map(screen => {
    tab.click(screen)
    tab.texts(css(".safe-sizes"))
  })
}

fn downloaded_rows(tab: BrowserTab) -> List<List<Text>> {
  tab.click("Channels")
  csv.rows(download(tab, "Download CSV").text(), ',')
}

test "each example says where its groups are safe" {
  // At 50 cm, Working memory's S3 and S5 both reach D2, though S5–D2 is usable there.
  (example, sizes) = each(
    (Example.working_memory, "52 to 60 cm"),
    (Example.finger_tapping, "48 to 60 cm"),
    (Example.infant_hearing, "44 to 60 cm"),
  )

  expect notices(open_plan(example.plan())) == List.filled(3, "Groups safe at {sizes}")
}

test "a source that's in no channel counts, as does one at the very end of its reach" {
  // C2 is an eighth of the circumference from C1: 60.0 mm at 48 cm, and 72.5 mm at 58 cm.
  (size, reach, sizes) = each((56, 60, "50 to 60 cm"), (48, 60, "44 to 60 cm"), (60, 73, "60 cm"))

  limits = Limits { reach: ReachMm(reach) }
  tab = open_plan(Plan { size: CapSize(size), limits, layout: Layout.of("C3 C2", "C1") })
  expect notices(tab) == List.filled(3, "Groups safe at {sizes}")
}

test "a detector that's in no channel counts" {
  // Both sources are 70 mm from it, and 60 mm at 48 cm.
  tab = open_plan(Plan { layout: Layout.of("C3 C4", "Cz") })
  expect notices(tab) == List.filled(3, "Groups safe at 50 to 60 cm")
}

test "the CSV's last column says where the groups are safe" {
  rows = downloaded_rows(open_plan(Plan { layout: Layout.of("C3 C2", "C1") }))
  expect rows[0].last() == "Groups safe at"
  expect rows[1..].map(cells => cells.join(","))
    == ["56,1,S1,C3,D1,C1,35.0,1,,44 to 60 cm,50 to 60 cm"]
}

test "with no sources, no screen speaks of safe groups" {
  tab = open_plan(Plan { layout: Layout.of("", "C1") })
  tab.click(each("Flashing", "Channels", "Diagram"))
  expect tab.count(css(".safe-sizes")) == 0 and not tab.has_text(css("body"), "safe")
}

test "the panel's sizes follow a sensor that's being dragged, as its groups do" {
  tab = open_layout("C3 C4", "C1")
  tab.click("Flashing")
  expect tab.is_visible("Groups safe at 44 to 60 cm")
  point_to(tab, "C4")
  tab.pointer_down()
  point_to(tab, "C2")
  expect tab.is_visible("Groups safe at 50 to 60 cm")
}

// The caps that a reader would take some words to mean, as in "52 to 60 cm".
fn sizes_in(words: Str) -> List<CapSize> {
  ends = words.split(' ').list().filter_map(word => word.to_int())
  cap.sizes.filter(size => ends.any(end => end <= size) and ends.any(end => end >= size))
}

test "wherever groups are given, they're called safe on just the caps where they are" {
  set_time_limit(3m)
  saved = plan_from(each(0..3), each(cap.sizes))
  turns = report.key_lines(saved).filter_map(line => line.group)
  expected = Cap.of(saved, saved.size)
  safe = cap.sizes.filter(size => Cap.of(saved, size).is_safe(turns))

  tab = open_plan(saved)
  expect notices(tab).map(sizes_in) == List.filled(if turns.is_empty() { 0 } else { 3 }, safe)
  if expected.channels().is_empty() { return }
  expect downloaded_rows(tab)[1..].map(cells => sizes_in(cells[cells.size - 1]))
    == List.filled(expected.channels().size, safe)
}
