import test_tabs { BrowserTab, css }
import ../helpers { drawn_at, find_holder, open_layout, open_plan, position_of }
import ../rules/plan { Plan }
import ../rules/scalp { Point }
import ../rules/sphere { Vector, place }
import ../samples { circle, drawn }

with test_tabs

// The points of a path that's made of straight lines.
fn points_of(tab: BrowserTab, selector: Str) -> List<Point> {
  path = (tab.attribute(css(selector), "d") else "").replace("M", "").replace("Z", "")
  path.split('L').list().map(piece => {
    [x, y] = piece.split(' ').list().filter_map(word => word.to_float()) else panic("not a point")
    Point { x, y }
  })
}

fn holder_point(tab: BrowserTab, holder: Str) -> Point {
  (x, y) = drawn_at(tab, holder)
  Point { x, y }
}

test "sensors sit in their holders, and a channel runs between them, in either picture" {
  tab = open_layout("C4 F4", "C6 F2")
  if each(true, false) { tab.click("3D head") }
  expect position_of(tab, css("#picture [data-at=F4]")) == drawn_at(tab, "F4")
  line = points_of(tab, "#picture [data-pair='S2–D2']")
  expect line.first() == holder_point(tab, "F4") and line.last() == holder_point(tab, "F2")
}

test "a glow ends at the reach, and the sensed patch at the channel's two sensors" {
  // On a 48 cm head, 60 mm are 45 degrees, which is how far C4 is from Cz.
  tab = open_layout("Cz", "C2")
  tab.click("48 cm, 1 channel")
  across = points_of(tab, "#picture .sensed").map(point => point.x)
  expect (across.min() else 9.0).abs() < 0.2
  expect (across.max() else 0.0).is_near(holder_point(tab, "C2").x, 0.2)

  tab.click("Flashing")
  rim = points_of(tab, ".glow path:last-child")
  expect rim.all(point => point.length().is_near(holder_point(tab, "C4").x, 0.2))
}

test "a region is drawn over the holders that it holds" {
  tab = open_layout("", "")
  tab.click("Add region")
  tab.click("Left motor")
  across = points_of(tab, "#picture .region .border").map(point => point.x)
  expect (across.min() else 0.0).is_near(holder_point(tab, "C5").x, 3.0)
  expect (across.max() else 0.0).is_near(holder_point(tab, "C1").x, 4.0)
}

fn open_with_region(path: [Vector]) -> BrowserTab {
  var saved = Plan.empty()
  saved.add_region(drawn(path))
  open_plan(saved)
}

// Whether a region's tint is painted at a point of the picture where nothing else is drawn.
fn is_tinted(tab: BrowserTab, point: Point) -> Bool {
  tab.point_at(css("#picture"), point.x, point.y)
  expect tab.count(css("#picture :is(.inside, .area):hover")) == 1
  tab.count(css("#picture .inside:hover")) == 1
}

test "a region that was circled twice is tinted inside" {
  tab = open_with_region(circle(30.0, points: 120, turns: 2.0))
  tab.click("Top")
  expect is_tinted(tab, Point { x: 0.0, y: -73.5 })
}

test "a place is tinted just if it's in the region, however that was circled and is seen" {
  set_time_limit(3m)
  (edge, turns) = (each(45.0, 95.0), each(1.0, -1.0, 2.0, -2.0))
  tab = open_with_region(circle(edge, points: 120, turns: turns))

  // From below Iz, the middle of the far side is inside the larger region.
  views = [
    ("Top", Camera { down: 0.0, around: 180.0 }),
    ("Iz", Camera { down: 110.0, around: 180.0 }),
    ("Flat map", Camera { projection: :map }),
  ]

  for (name, camera) in views {
    if name == "Iz" { find_holder(tab, name) } else { tab.click(name) }
    for down in [33.0, 57.0, 80.0, 104.0] {
      seen = camera.see(place(down, 180.0))
      if seen.depth > 0.5 { expect is_tinted(tab, seen.at) == (down < edge) }
    }
  }
}
