// Regions that are made by picking holders as their corners.
import test_tabs { BrowserTab, css }
import ./helpers { click_holder, open_plan, stored_plan }
import ./rules/holders
import ./rules/plan { Plan }
import ./rules/regions { Outline }
import ./rules/sphere

with test_tabs

// Picks four corners low on the back of the head, and closes the loop in the same view or the
// other.
fn pick_low_band(picked_on_map: Bool, closed_on_map: Bool) -> BrowserTab {
  tab = open_plan(Plan.empty())
  tab.click(if picked_on_map { "Flat map" } else { "Back" })
  tab.click("Outline")
  for holder in ["PO7", "PO8", "PO10", "PO9"] { click_holder(tab, holder) }
  if closed_on_map != picked_on_map { tab.click(css(".inset")) }
  if not closed_on_map { tab.click("Back") }
  click_holder(tab, "PO7")
  tab
}

fn only_outline(tab: BrowserTab) -> Outline {
  [region] = stored_plan(tab).regions else panic("there's one region")
  region.outline
}

fn missed_area(tab: BrowserTab) -> F64 {
  tab.texts(css(".regions .gap"))[0].cut(' ').0.to_float() else panic("it begins with an area")
}

test "a loop that's closed on the head holds the scalp between its corners" {
  tab = pick_low_band(each(false, true), false)
  outline = only_outline(tab)
  expect holders.listed("OI1h OI2h I1 Iz I2").all(it => outline.contains(holders.position(it)))
  expect not holders.listed("POO3h POO4h").any(it => outline.contains(holders.position(it)))
  for holder in holders.listed("O1 Oz O2") {
    around = holders.position(holder).degrees_around()
    expect outline.contains(sphere.place(90.2, around))
    expect not outline.contains(sphere.place(89.8, around))
  }

  expect 43.0 <= missed_area(tab) <= 44.0
  tab.reload()
  expect 43.0 <= missed_area(tab) <= 44.0
}

test "a loop that's closed on the flat map has straight sides there" {
  tab = pick_low_band(each(true, false), true)
  expect only_outline(tab).corners.size == 4 and missed_area(tab) == 34.8
}
