import test_tabs { BrowserTab, css }
import ../helpers {
  drawn_at, drawn_channels, find_holder, open_layout, open_plan, point_to, sensor_in, set_study,
  stored_plan,
}
import ../rules/plan { Plan }
import ../samples

with test_tabs

const picture = css("#picture")

fn carry(tab: BrowserTab, from: Str, to: Str, beside: F64 = 0.0) {
  point_to(tab, from)
  tab.pointer_down()
  point_to(tab, to, beside: beside)
}

test "pointing at a holder previews the lengths that a sensor there would make" {
  tab = open_layout("", "Fp1 AF7 Oz")
  point_to(tab, "Fpz")
  expect tab.texts(css(".length")) == ["28.0"] and drawn_channels(tab) == 0
  point_to(tab, "AFp3h")
  expect tab.count(css(".length.too-close")) == 1
  tab.hover("Erase")
  expect tab.count(css(".length")) == 0
}

test "the preview has a pair that would be a channel only on another of the study's caps" {
  // They're 48.8 mm apart at 56 cm, and 38.3 mm at 44 cm.
  tab = open_layout("", "FCz")
  point_to(tab, "C2")
  expect tab.count(css(".preview")) == 0
  set_study(tab, 44, 56)
  point_to(tab, "C2")
  expect tab.count(css(".preview.too-long")) == 1 and tab.texts(css(".length")) == ["48.8"]
}

test "a dragged sensor shows its channels on the way, and keeps its number" {
  tab = open_layout("Fz Pz", "C1")
  carry(tab, "Fz", "Cz", beside: 10.0)
  expect drawn_channels(tab) == 1 and tab.texts(css(".length")) == ["35.0"]
  expect tab.is_disabled("Undo")
  tab.pointer_up()
  expect sensor_in(tab, "Cz") == "S1" and sensor_in(tab, "Fz") == ""
  tab.click("Undo")
  expect sensor_in(tab, "Fz") == "S1" and tab.is_disabled("Undo")
}

test "a sensor that's dropped on another lands beside it" {
  tab = open_layout("Fz", "Cz")
  carry(tab, "Fz", "Cz")
  tab.pointer_up()
  expect sensor_in(tab, "Cz") == "D1" and sensor_in(tab, "Fz") == ""
  expect tab.count(css("#picture .sensor.source")) == 1
}

test "a sensor that's dropped off the cap goes back" {
  tab = open_layout("Fz", "")
  carry(tab, "Fz", "Cz")
  tab.point_at(picture, -390.0, -390.0)
  tab.pointer_up()
  expect sensor_in(tab, "Fz") == "S1" and tab.is_disabled("Undo")
}

test "a drag that's interrupted by the browser or a second finger moves nothing" {
  tab = open_layout("Cz", "")
  (x, y) = drawn_at(tab, "Pz")
  tab.finger_down(picture, 0.0, 0.0)
  tab.finger_move(picture, x, y)
  expect sensor_in(tab, "Pz") == "S1"
  if each(true, false) {
    tab.cancel_touch()
  } else {
    tab.finger_down(picture, 100.0, 100.0, finger: 2)
    tab.finger_up(finger: 2)
    tab.finger_up()
  }

  expect sensor_in(tab, "Cz") == "S1" and tab.is_disabled("Undo")
}

test "dragging from an empty holder turns the head, and places nothing" {
  tab = open_layout("", "")
  tab.click("3D head")
  tab.click("Front")
  carry(tab, "Fpz", "Fp1")
  tab.pointer_up()
  expect drawn_at(tab, "Fpz").0.is_near(98.6, 6.0) and tab.is_disabled("Undo")
}

test "the wheel zooms in on the place under the pointer" {
  tab = open_layout("", "")
  tab.scroll_by(picture, 0.0, -200.0)
  expect drawn_at(tab, "C4").0 > 140.0 and drawn_at(tab, "Cz").0.abs() < 1.0
  expect tab.is_enabled("Zoom out")
}

test "leaving for another screen in the middle of a drag drops it" {
  tab = open_layout("Fz", "C1")
  carry(tab, "Fz", "Cz")
  tab.press_in("Design", "end")
  tab.pointer_up()
  expect tab.texts(css(".key")) == ["S1 Fz · group 1", "D1 C1"]
  expect tab.count(css(".channel-number")) == 0
}

// Draws a stroke through these points of the picture, and gives the holders in its region.
fn outlined(tab: BrowserTab, stroke: [Point]) -> List<Holder> {
  tab.click("Outline")
  for i, point in stroke {
    tab.point_at(picture, point.x, point.y)
    if i == 0 { tab.pointer_down() }
  }

  tab.pointer_up()
  region = stored_plan(tab).regions.first() else return []
  holders.all.filter(holder => region.outline.contains(holders.position(holder)))
}

test "a loop that dips down to the neck makes a region of what it goes around" {
  tab = open_plan(Plan.empty())
  find_holder(tab, "Iz")
  oval = List.filled_by(18, step => {
    turn = (F64(step) * 20.0).to_radians()
    Point { x: 140.0 * turn.sin(), y: 120.0 - 190.0 * turn.cos() }
  })

  expect outlined(tab, oval).has(holders.called("Iz"))
}

test "a stroke that's left open is closed by the straight line that was shown" {
  // It's an arch from P9 to P10, so Oz is well inside it.
  tab = open_plan(Plan.empty())
  tab.click("Back")
  arch = ["P9", "P5", "P3", "Pz", "P4", "P6", "P10"].map(holder => {
    (x, y) = drawn_at(tab, holder)
    Point { x, y }
  })

  expect outlined(tab, arch).has(holders.called("Oz"))
}

test "from any side, a region holds the holders that its stroke goes around on the screen" {
  set_time_limit(3m)
  seed = each(0..2)
  facing = each("Iz", "P10", "FTT9h", "Fpz", "Oz", "C3")
  tab = open_plan(Plan.empty())
  find_holder(tab, facing)
  tab.click("Deselect")
  var seen_from = camera.Camera {}
  seen_from.bring_into_view(holders.position(holders.called(facing)))
  expect seen_from.see_holder(holders.called(facing)).at.x.is_near(drawn_at(tab, facing).0, 0.1)

  stroke = samples.stroke_from(seed * holders.count + holders.called(facing))
  held = outlined(tab, stroke)
  for holder in holders.all {
    if samples.is_lassoed(seen_from.see_holder(holder), stroke) is some(is_inside) {
      expect held.has(holder) == is_inside
    }
  }
}

test "the wheel doesn't move the head under a stroke" {
  tab = open_layout("", "")
  tab.click("Outline")
  carry(tab, "Fz", "C4")
  tab.scroll_by(picture, 0.0, -200.0)
  expect tab.count(css(".stroke")) == 1 and tab.is_disabled("Zoom out")
}
