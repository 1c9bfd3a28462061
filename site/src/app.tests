import test_tabs { css, open_tab }
import ./helpers { drawn_at, open_plan, sensor_in, set_study, total }
import ./rules/holders
import ./rules/layout { Layout, Sensor }
import ./rules/limits { Limits }
import ./rules/plan { Kit, Plan }
import ./rules/study { Study }
import ./samples { circle, drawn }

with test_tabs

test "the flat map shows all the holders, and the head only those that face the viewer" {
  tab = open_tab("/")
  tab.click("Front")
  expect tab.count(css("[data-holder=Fpz]")) == 1 and tab.count(css("[data-holder=Oz]")) == 0
  tab.click("Flat map")
  expect tab.count(css("[data-holder]")) == 128
}

test "every screen fits a phone, where a tap places a sensor" {
  tab = open_tab("/")
  tab.resize(360, 740)
  (x, y) = drawn_at(tab, "CP4")
  tab.finger_down(css("#picture"), x, y)
  tab.finger_up()
  expect sensor_in(tab, "CP4") == "S10"
  if each(false, true) { set_study(tab, 44, 60) }
  for screen in ["Design", "Channels", "Cap sizes", "Diagram"] {
    tab.click(screen)
    expect not tab.overflows_horizontally(css("html"))
  }
}

test "no run of clicks and keys breaks the page" {
  set_time_limit(3m)
  tab = open_tab("/")
  tab.click(each("Regions", "Flashing", "Instrument", "Channels"))
  tab.run_random_steps(60)
}

test "the largest plan can be filled, turned and reported" {
  set_time_limit(3m)
  whole_cap = drawn(circle(130.0, points: 399))

  // On a 60 cm cap, no pair of holders senses six of the spots.
  (study, covered) = each((none, "100%"), (some(Study { smallest: 44, largest: 60 }), "99%"))
  var saved = Plan {
    size: 44,
    study,
    limits: Limits { shortest: 10, longest: 60, reach: 100 },
    layout: Layout(),
  }

  saved.kit = Kit { sources: 64, detectors: 64 }
  for _ in 0..8 { saved.add_region(whole_cap) }

  tab = open_plan(saved)
  tab.click("Fill the gaps")
  expect total(tab, "Covered") == covered
  expect tab.bounding_box(css("aside [role=tablist]")).height > 25.0

  for holder in holders.all {
    saved.layout.place(Sensor { kind: if holder % 2 == 0 { :source } else { :detector }, holder })
  }

  full = open_plan(saved)
  expect total(full, "Sources") == "64 of 64" and total(full, "Detectors") == "64 of 64"
  for button in ["Left", "Back", "Flashing", "Channels", "Cap sizes", "Diagram"] {
    full.click(button)
  }

  expect full.count(css(".key")) == 128
}

test "a cap that's full of twins can be grouped and reported" {
  set_time_limit(3m)
  var saved = Plan {
    size: 44,
    twins: :together,
    limits: Limits { shortest: 10, longest: 60, reach: 100 },
    layout: Layout(),
  }

  // The sources are the 64 holders that are farthest from the midline.
  for i, holder in holders.all.sorted_by(holder => holders.position(holder).x) {
    saved.layout.place(Sensor { kind: if 32 <= i < 96 { :detector } else { :source }, holder })
  }

  tab = open_plan(saved)
  tab.click("Flashing")
  expect tab.count(css(".members span")) == 64 and tab.count(css(".twins")) == 1
  for screen in ["Channels", "Cap sizes", "Diagram"] { tab.click(screen) }
  expect tab.count(css(".key")) == 128
}
