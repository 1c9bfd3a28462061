import csv
import test_tabs { css }
import ../helpers { open_layout, open_plan }
import ../rules/examples { Example }
import ../rules/layout { Layout }
import ../rules/plan { Plan }
import ../rules/regions { Preset }

with test_tabs

fn pilot() -> Plan {
  var saved = Plan { name: "Pilot / No. 2", layout: Layout.of("C3 Cz Fpz", "Fp1 C1") }
  saved.add_region(Preset.left_motor.outline(), name: "=Hand, left")
  saved
}

test "the table has a row for each channel at the chosen size" {
  tab = open_plan(pilot())
  tab.click("Channels")
  expect tab.texts(css("tbody td")).filter(cell => not cell.is_empty()).join("|")
    == "1|S1|C3|D2|C1|35.0|1|=Hand, left|44 to 60 cm|2|S2|Cz|D2|C1|35.0|2|44 to 60 cm|"
      + "3|S3|Fpz|D1|Fp1|28.0|1|50 to 60 cm"

  tab.type("Cap size", "48 cm cap")
  expect tab.is_visible("2 channels of 25 to 40 mm, measured along the head's curve.")
  expect tab.count(css("td", text: "30.0")) == 2
}

test "the CSV has the same rows, and a region's name can't run as a formula" {
  tab = open_plan(pilot())
  tab.click("Channels")
  tab.click("Download CSV")
  [file] = tab.downloads() else panic("one file was downloaded")
  expect file.name == "pilot-no-2-channels-56cm.csv"
  expect csv.rows(file.text(), ',')[1..].map(cells => cells.join("|")) == [
    "56|1|S1|C3|D2|C1|35.0|1|'=Hand, left|44 to 60 cm|44 to 60 cm",
    "56|2|S2|Cz|D2|C1|35.0|2||44 to 60 cm|44 to 60 cm",
    "56|3|S3|Fpz|D1|Fp1|28.0|1||50 to 60 cm|44 to 60 cm",
  ]
}

test "sorting by source puts S10 after S9" {
  var saved = Example.finger_tapping.plan()
  saved.layout.mirror()
  tab = open_plan(saved)
  tab.click("Channels")
  tab.click("Source")
  expect tab.texts(css("tbody td:nth-child(2)")).last() == "S10"
}

test "a cap with no channels says so, and has nothing to download" {
  tab = open_layout("C3", "C4")
  tab.click("Channels")
  expect tab.count(css(".empty")) == 1 and tab.is_disabled("Download CSV")
}
