// Regions that are made by picking holders as their corners.
import random
import test_tabs { BrowserTab, css }
import ./drawing/camera { Camera }
import ./helpers { click_holder, find_holder, open_plan, stored_plan }
import ./rules/holders
import ./rules/plan { Plan }
import ./rules/regions { Outline }
import ./rules/scalp { Point }
import ./rules/sphere
import ./state/viewpoint { Side }

with test_tabs

// Picks four corners low on the back of the head, and closes the loop in the same view or the
// other.
fn pick_low_band(picked_on_map: Bool, closed_on_map: Bool) -> BrowserTab {
  tab = open_plan(Plan.empty())
  tab.click(if picked_on_map { "Flat map" } else { "Back" })
  tab.click("Outline")
  for holder in ["PO7", "PO8", "PO10", "PO9"] { click_holder(tab, holder) }
  if closed_on_map != picked_on_map { tab.click(css(".inset")) }
  if not closed_on_map { tab.click("Back") }
  click_holder(tab, "PO7")
  tab
}

fn only_outline(tab: BrowserTab) -> Outline {
  [region] = stored_plan(tab).regions else panic("there's one region")
  region.outline
}

fn missed_area(tab: BrowserTab) -> F64 {
  tab.texts(css(".regions .gap"))[0].cut(' ').0.to_float() else panic("it begins with an area")
}

test "a loop that's closed on the head holds the scalp between its corners" {
  tab = pick_low_band(each(false, true), false)
  outline = only_outline(tab)
  expect holders.listed("OI1h OI2h I1 Iz I2").all(it => outline.contains(holders.position(it)))
  expect not holders.listed("POO3h POO4h").any(it => outline.contains(holders.position(it)))
  for holder in holders.listed("O1 Oz O2") {
    around = holders.position(holder).degrees_around()
    expect outline.contains(sphere.place(90.2, around))
    expect not outline.contains(sphere.place(89.8, around))
  }

  expect 43.0 <= missed_area(tab) <= 44.0
  tab.reload()
  expect 43.0 <= missed_area(tab) <= 44.0
}

test "a loop that's closed on the flat map has straight sides there" {
  tab = pick_low_band(each(true, false), true)
  expect only_outline(tab).corners.size == 4 and missed_area(tab) == 34.8
}

// Whether a path that's made of straight lines passes within a unit of a point.
fn passes(path: Str, point: Point) -> Bool {
  for stretch in path.split('M') {
    numbers = stretch.replace("L", " ").split(' ').list().filter_map(word => word.to_float())
    for i in 2..numbers.size by 2 {
      from = Point { x: numbers[i - 2], y: numbers[i - 1] }
      to = Point { x: numbers[i], y: numbers[i + 1] }
      if any step in 0..=40 {
        (from + (to - from) * (F64(step) / 40.0) - point).length() < 1.0
      } {
        return true
      }
    }
  }

  false
}

test "whichever corners are picked on the head, each side takes the shortest way, open or closed" {
  set_time_limit(3m)
  (side, seed) = (each(Side.all), each(0..2))
  seen_from = Camera { down: side.down, around: side.around }
  in_view = holders.all.filter(holder => seen_from.see_holder(holder).depth > 0.3)
  var rng = random.stream(seed, Int(side))
  corners = rng.sample(in_view, 3 + seed)

  tab = open_plan(Plan.empty())
  tab.click("Outline")
  var drawn = List<Text>()
  for (picks, line) in [(corners[..], ".stroke"), (corners[..1], ".region .border")] {
    for holder in picks {
      find_holder(tab, holders.name(holder))
      tab.press("enter")
    }

    tab.click(side.label)
    drawn.push(tab.attribute(css("#picture {line}"), "d") else panic("it's drawn"))
  }

  for i, from in corners {
    to = corners[(i + 1) % corners.size]
    for part in 0..8 {
      // The shortest way is the straight line through the head, as it's seen from the center.
      spot = (holders.position(from) * F64(8 - part) + holders.position(to) * F64(part)).unit()
      if scalp.is_on_cap(spot) {
        expect drawn.all(path => passes(path, seen_from.see(spot).at))
      }
    }
  }
}
