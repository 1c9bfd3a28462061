import csv
import test_tabs { BrowserTab, css }
import ../helpers { download, open_layout, open_plan, set_study, total }
import ../rules/examples { Example }
import ../rules/layout { Layout }
import ../rules/plan { Plan }
import ../rules/regions { Preset }

with test_tabs

fn pilot() -> Plan {
  var saved = Plan { name: "Pilot / No. 2", layout: Layout.of("C3 Cz Fpz", "Fp1 C1") }
  saved.add_region(Preset.left_motor.outline(), name: "=Hand, left")
  saved
}

test "the table has a row for each channel at the chosen size" {
  tab = open_plan(pilot())
  tab.click("Channels")
  expect tab.texts(css("tbody td")).filter(cell => not cell.is_empty()).join("|")
    == "1|S1|C3|D2|C1|35.0|1|=Hand, left|44 to 60 cm|2|S2|Cz|D2|C1|35.0|2|44 to 60 cm|"
      + "3|S3|Fpz|D1|Fp1|28.0|1|50 to 60 cm"

  tab.type("Cap size", "48 cm cap")
  expect tab.is_visible("2 channels of 25 to 40 mm, measured along the head's curve.")
  expect tab.count(css("td", text: "30.0")) == 2
}

test "the CSV has the same rows, and a region's name can't run as a formula" {
  tab = open_plan(pilot())
  tab.click("Channels")
  file = download(tab, "Download CSV")
  expect file.name == "pilot-no-2-channels-56cm.csv"
  expect csv.rows(file.text(), ',')[1..].map(cells => cells.join("|")) == [
    "56|1|S1|C3|D2|C1|35.0|1|'=Hand, left|44 to 60 cm|44 to 60 cm",
    "56|2|S2|Cz|D2|C1|35.0|2||44 to 60 cm|44 to 60 cm",
    "56|3|S3|Fpz|D1|Fp1|28.0|1||50 to 60 cm|44 to 60 cm",
  ]
}

test "sorting by source puts S10 after S9" {
  var saved = Example.finger_tapping.plan()
  saved.layout.mirror()
  tab = open_plan(saved)
  tab.click("Channels")
  tab.click("Source")
  expect tab.texts(css("tbody td:nth-child(2)")).last() == "S10"
}

test "a cap with no channels says so, and has nothing to download" {
  tab = open_layout("C3", "C4")
  tab.click("Channels")
  expect tab.count(css(".empty")) == 1 and tab.is_disabled("Download CSV")
}

// Each row's number, source, detector and length.
fn table_rows(tab: BrowserTab) -> List<Text> {
  cells = css("tbody td:is(:nth-child(1), :nth-child(2), :nth-child(4), :nth-child(6))")
  tab.texts(cells).chunks(4).map(row => row.join(" "))
}

test "a study has one CSV, with a column of lengths for each of its caps" {
  tab = open_layout("Fpz C3", "Fp1 C1")
  set_study(tab, 48, 52)
  tab.click("Channels")
  for size in [52, 50, 48] {
    tab.type("Cap size", "{size} cm cap")
    file = download(tab, "Download CSV")
    expect file.name == "untitled-plan-channels-48-52cm.csv"
    expect file.text().replace("\u{feff}", "").lines() == [
      "Cap (cm),Channel,Source,Source holder,Detector,Detector holder,Length at 48 cm (mm),Length at 50 cm (mm),Length at 52 cm (mm),Flashing group,Senses,Usable at,Groups safe at",
      "48 to 52,1,S1,Fpz,D1,Fp1,,25.0,26.0,1,,50 to 60 cm,44 to 60 cm",
      "48 to 52,2,S2,C3,D2,C1,30.0,31.3,32.5,1,,44 to 60 cm,44 to 60 cm",
    ]
  }

  expect table_rows(tab) == ["1 S1 D1 24.0 too close", "2 S2 D2 30.0"]
  expect tab.is_visible(
    "2 channels of 25 to 40 mm, measured along the head's curve. They're for caps of 48 to 52 cm, with 1 on every cap. The lengths are at 48 cm."
  )
}

test "a study's channels keep their numbers on every cap, and removing it brings back the cap's own" {
  saved = Example.working_memory.plan()
  tab = open_plan(saved)
  set_study(tab, 52, 60)
  expect total(tab, "Channels") == "22 10 on every cap"
  expect tab.texts(css(".bars .in-study .count")) == ["14", "20", "20", "20", "18"]
  tab.click("Channels")
  for size in [52, 54, 58, 60, 56] {
    tab.type("Cap size", "{size} cm cap")
    rows = table_rows(tab)
    expect rows.size == 22 and rows[5].starts_with("6 S3 D1 ") and rows[7].starts_with("8 S3 D4 ")
    expect rows[21].starts_with("22 S8 D7 ")
  }

  expect table_rows(tab)[7] == "8 S3 D4 40.3 too long"
  tab.click("Design")
  tab.click("Remove study")
  tab.click("Channels")
  expect table_rows(tab).size == 20 and not tab.has_text(css("main"), "on every cap")
  file = download(tab, "Download CSV")
  expect file.name == "working-memory-channels-56cm.csv"
  expect file.text().ends_with(report.channel_csv(saved))
}

test "a study that has no channel on any cap says so" {
  tab = open_layout("C3", "C4")
  set_study(tab, 52, 60)
  tab.click("Channels")
  expect tab.has_text(css(".empty"), "on any of the study's caps")
    and tab.is_disabled("Download CSV")
}
