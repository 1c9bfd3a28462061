// The example in README.md, step by step. If one changes, change the other.
import test_tabs { css, open_tab }
import ./helpers { choose, download, drawn_gaps, find_holder, let_messages_go, message, total }

with test_tabs

test "the README's example gives the figures that it shows" {
  tab = open_tab("/")
  choose(tab, "Plan", "New, empty plan")
  tab.type(css("[placeholder='Untitled plan']"), "Hand study")
  choose(tab, "Add region", "Left motor")
  expect drawn_gaps(tab) > 0

  find_holder(tab, "C3")
  tab.click("Add source")
  for holder in ["C1", "C5", "FC3", "CP3"] {
    find_holder(tab, holder)
    tab.click("Add detector")
  }

  expect total(tab, "Channels") == "4" and total(tab, "Covered") == "67%"

  let_messages_go()
  tab.click("Fill the gaps")
  expect message(tab) == "Added 4 sensors."
  expect total(tab, "Channels") == "12" and total(tab, "Covered") == "100%"

  tab.click("Flashing")
  expect tab.is_visible("5 sources in 3 groups") and tab.is_visible("Groups safe at 48 to 60 cm")
  expect tab.texts(css(".groups .members")) == ["S1", "S2 S5", "S3 S4"]

  tab.click("Channels")
  expect tab.texts(css("thead th")).join("|")
    == "Channel|Source|Source holder|Detector|Detector holder|Length (mm)|Flashing group|Senses|Usable at"

  rows = tab.texts(css("tbody td")).chunks(9).map(cells => cells.join("|"))
  expect rows.size == 12
    and rows[..5] == [
      "1|S1|C3|D1|C1|35.0|1|Left motor|44 to 60 cm",
      "2|S1|C3|D2|C5|35.0|1|Left motor|44 to 60 cm",
      "3|S1|C3|D3|FC3|32.9|1|Left motor|44 to 60 cm",
      "4|S1|C3|D4|CP3|32.9|1|Left motor|44 to 60 cm",
      "5|S2|FC5|D2|C5|30.7|2|Left motor|46 to 60 cm",
    ]

  expect download(tab, "Download CSV").name == "hand-study-channels-56cm.csv"

  tab.click("Diagram")
  expect tab.texts(css(".subtitle"))
    == ["56 cm cap · 12 channels of 25 to 40 mm · 3 flashing groups at a reach of 60 mm"]
  expect download(tab, "Download SVG").name == "hand-study-diagram-56cm.svg"
}
