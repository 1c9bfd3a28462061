import csv
import test_tabs { BrowserTab, css }
import ../helpers { download, open_layout, open_plan, set_study }
import ../rules/layout { Layout }
import ../rules/limits { Limits }
import ../rules/plan { Plan }
import ../rules/regions { Outline }

with test_tabs

// C1 is a sixteenth of the circumference from C3 and an eighth from C2, and Fpz is a twentieth from
// Fp1.
fn open_sizes() -> BrowserTab {
  var saved = Plan { limits: Limits { longest: 35 }, layout: Layout.of("C3 C2 Fpz", "C1 Fp1") }
  saved.add_region(Outline.rounded_inside("C3 FCC3h C1 CCP3h"))
  tab = open_plan(saved)
  tab.click("Cap sizes")
  tab
}

fn column(tab: BrowserTab, position: Int) -> Text {
  tab.texts(css("#summary td:nth-child({position})")).join(" ")
}

test "the totals are worked out for each size" {
  tab = open_sizes()
  expect column(tab, 2) == "1 1 1 2 2 2 2 1 1"
  expect column(tab, 3) == "100% 100% 100% 100% 100% 100% 100% 0% 0%"
  expect column(tab, 4) == "2 2 2 1 1 1 1 1 1"
  expect column(tab, 5) == "1 1 1 0 0 0 0 0 0"
  expect column(tab, 6) == "3 3 3 1 1 1 1 3 3"
}

test "each pair's length is shown at each size, and marked if it isn't usable" {
  tab = open_sizes()
  expect tab.texts(css("#pairs td:first-child")) == ["S1–D1", "S3–D2"]
  expect tab.texts(css("#pairs .too_far")) == ["36.3", "37.5"]
  expect tab.texts(css("#pairs .too_close")) == ["22.0", "23.0", "24.0"]
  expect tab.count(css("#pairs .usable")) == 13

  expect csv.rows(download(tab, "Download CSV").text(), ',')[2].join("|")
    == "S3–D2|Fpz–Fp1||||25.0|26.0|27.0|28.0|29.0|30.0"
}

test "a study's sizes are marked, and each of the nine is still given by itself" {
  tab = open_sizes()
  figures = css("#summary td:not(:first-child), #pairs td")
  alone = tab.texts(figures)
  expect not tab.has_text(css("main"), "study")
  tab.click("Design")
  set_study(tab, 48, 52)
  tab.click("Cap sizes")
  expect tab.texts(figures) == alone
  expect column(tab, 1) == "44 cm 46 cm Study 48 cm Study 50 cm Study 52 cm 54 cm 56 cm 58 cm 60 cm"
  expect tab.texts(css("#pairs th")).filter(title => title.contains("study"))
    == ["48 cm (study)", "50 cm (study)", "52 cm (study)"]
}

test "an empty cap has nothing to compare" {
  tab = open_layout("", "")
  tab.click("Cap sizes")
  expect column(tab, 3) == "– – – – – – – – –" and tab.is_visible("No pair is usable at any size.")
}
