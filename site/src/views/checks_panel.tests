import test_tabs { css }
import ../helpers { open_layout, open_plan, set_study, total }
import ../rules/examples { Example }
import ../rules/layout { Layout }
import ../rules/limits { Limits }
import ../rules/plan { Kit, Plan }

with test_tabs

test "the checks name each shortage, each pair that's too close and each idle sensor" {
  layout = Layout.of("Cz Fpz Oz", "C1 Fp1")
  tab = open_plan(Plan { size: 48, kit: Kit { sources: 2, detectors: 2 }, layout })
  tab.click("Checks 5")
  expect tab.texts(css(".warnings span")) == [
    "The layout has 1 source more than the instrument.",
    "S2–D2 is only 24.0 mm long, which may dazzle the detector.",
    "S2 in Fpz is in no channel.",
    "S3 in Oz is in no channel.",
    "D2 in Fp1 is in no channel.",
  ]

  tab.click("Show Oz")
  expect tab.is_visible("S3 in Oz")
}

test "a sound layout is said to be so" {
  tab = open_layout("Cz", "C1")
  tab.click("Checks")
  expect tab.is_visible("On the 56 cm cap, every sensor is in a channel and no pair is too close.")
}

test "a study's checks name the caps, though the chosen one has nothing wrong" {
  tab = open_layout("Fpz C3", "Fp1 C1")
  set_study(tab, 48, 52)
  tab.click("Checks 3")
  expect tab.texts(css(".warnings span")) == [
    "S1–D1 is only 24.0 mm long at 48 cm, which may dazzle the detector.",
    "S1 in Fpz is in no channel at 48 cm.",
    "D1 in Fp1 is in no channel at 48 cm.",
  ]
}

test "a sensor that's idle at both ends of a study is listed once, with those sizes" {
  limits = Limits { shortest: 33, longest: 35 }
  tab = open_plan(Plan { limits, layout: Layout.of("C3", "C1") })
  set_study(tab, 52, 60)
  expect total(tab, "Channels") == "1 0 on every cap"
  tab.click("Checks 3")
  expect tab.texts(css(".warnings span")) == [
    "S1–D1 is only 32.5 mm long at 52 cm, which may dazzle the detector.",
    "S1 in C3 is in no channel at 52, 58, 60 cm.",
    "D1 in C1 is in no channel at 52, 58, 60 cm.",
  ]
}

test "Working memory has eight pairs too close from 52 to 60 cm, and two sources idle at 52" {
  tab = open_plan(Example.working_memory.plan())
  set_study(tab, 52, 60)
  tab.click("Checks 10")
  lines = tab.texts(css(".warnings span"))
  expect lines[..8].all(line => line.ends_with("mm long at 52 cm, which may dazzle the detector."))
  expect lines[8..]
    == ["S6 in F3 is in no channel at 52 cm.", "S8 in F4 is in no channel at 52 cm."]
}

test "a sound study is said to be so on all its caps" {
  tab = open_plan(Example.finger_tapping.plan())
  set_study(tab, 52, 60)
  expect total(tab, "Channels") == "20 20 on every cap" and total(tab, "Covered") == "88%"
  tab.click("Checks")
  expect tab.is_visible(
    "On caps of 52 to 60 cm, every sensor is in a channel and no pair is too close."
  )
}
