import test_tabs { css }
import ../helpers { open_layout, open_plan }
import ../rules/layout { Layout }
import ../rules/plan { Kit, Plan }

with test_tabs

test "the checks name each shortage, each pair that's too close and each idle sensor" {
  layout = Layout.of("Cz Fpz Oz", "C1 Fp1")
  tab = open_plan(Plan { size: 48, kit: Kit { sources: 2, detectors: 2 }, layout })
  tab.click("Checks 5")
  expect tab.texts(css(".warnings span")) == [
    "The layout has 1 source more than the instrument.",
    "S2–D2 is only 24.0 mm long, which may dazzle the detector.",
    "S2 in Fpz is in no channel.",
    "S3 in Oz is in no channel.",
    "D2 in Fp1 is in no channel.",
  ]

  tab.click("Show Oz")
  expect tab.is_visible("S3 in Oz")
}

test "a sound layout is said to be so" {
  tab = open_layout("Cz", "C1")
  tab.click("Checks")
  expect tab.is_visible("On the 56 cm cap, every sensor is in a channel and no pair is too close.")
}
