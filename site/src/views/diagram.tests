// Every channel's number can be read. These tests measure what the browser has drawn.
import test_tabs { BoundingBox, BrowserTab, css }
import ../helpers { download, open_plan }
import ../model { Cap }
import ../rules/cap
import ../rules/examples { Example }
import ../rules/layout { Layout }
import ../rules/plan { Plan }
import ../rules/regions { Preset }
import ../rules/study { Study }
import ../samples { full_cap, plan_from }

with test_tabs

fn open_diagram(saved: Plan) -> BrowserTab {
  tab = open_plan(saved)
  tab.click("Diagram")
  tab
}

fn crowded_temple() -> Plan {
  Plan {
    size: 44,
    layout: Layout.of("AFF4h AFF6h AFF2h FFC6h FFC4h", "F8 Fp2 FFT8h F2 AF4 F6 FFT10h F4 Fpz"),
  }
}

test "a number that would be half hidden is listed, and its channel is still drawn" {
  // Number 10 just fits between D4 and D8, which is the only room on channel 12.
  tab = open_diagram(crowded_temple())
  expect tab.texts(css(".listed-number")) == ["12 S5–D5"]
  expect tab.texts(css(".channel-number")).join(" ") == "1 2 3 4 5 6 7 8 9 10 11 13"
  expect tab.is_visible("Numbers that didn't fit") and tab.count(css(".channel-line")) == 13
}

test "the examples keep all their numbers on the cap, and have no list" {
  (example, count) =
    each((Example.working_memory, 20), (Example.finger_tapping, 20), (Example.infant_hearing, 12))

  tab = open_diagram(example.plan())
  expect tab.count(css(".channel-number")) == count and tab.count(css(".listed-number")) == 0
  expect not tab.is_visible("Numbers that didn't fit")
}

// A square with round corners, in pixels, which is a circle if they're round enough.
data Shape { x: F64, y: F64, half: F64, corner: F64 }

// A box leaves out the stroke around a number, so `grown` adds it.
fn Shape.of(box: BoundingBox, roundness: F64, grown: F64 = 1.0) -> Shape {
  half = box.width / 2.0 * grown
  Shape { x: box.x + box.width / 2.0, y: box.y + box.height / 2.0, half, corner: half * roundness }
}

fn Shape.overlaps(self, other: Shape) -> Bool {
  straight = @half - @corner + other.half - other.corner
  across = max((@x - other.x).abs() - straight, 0.0)
  down = max((@y - other.y).abs() - straight, 0.0)
  across.hypot(down) < @corner + other.corner
}

fn expect_readable_numbers(saved: Plan) {
  expected = Cap.of(saved, saved.size).channels()
  tab = open_diagram(saved)
  on_cap = tab.texts(css(".channel-number"))
  var missing = List<Text>()
  for i, link in expected {
    if not on_cap.has("{i + 1}") { missing.push("{i + 1} {link.label()}") }
  }

  expect tab.texts(css(".listed-number")) == missing
  expect on_cap.size + missing.size == expected.size
  expect tab.is_visible("Numbers that didn't fit") == not missing.is_empty()
  expect tab.count(css(".channel-line")) == expected.size
  if on_cap.is_empty() { return }

  var drawn = List<Shape>()
  boxes = tab.bounding_boxes(css(".numbered-sensor rect"))
  for i, label in tab.texts(css(".numbered-sensor")) {
    drawn.push(Shape.of(boxes[i], if label.starts_with("S") { 1.0 } else { 5.0 / 13.0 }))
  }

  for box in tab.bounding_boxes(css(".channel-number circle")) {
    number = Shape.of(box, 1.0, grown: 9.5 / 9.0)
    expect not drawn.any(other => other.overlaps(number))
    drawn.push(number)
  }
}

test "each number is on the cap or in the list, once, and overlaps no sensor or number" {
  set_time_limit(3m)
  expect_readable_numbers(plan_from(each(0..2), each(cap.sizes)))
}

test "the numbers of the most crowded caps are each there once, and overlap nothing" {
  set_time_limit(3m)
  expect_readable_numbers(each(crowded_temple(), full_cap(1), full_cap(2)))
}

fn is_inside(box: BoundingBox, outer: BoundingBox) -> Bool {
  box.x >= outer.x
    and box.y >= outer.y
    and box.x + box.width <= outer.x + outer.width
    and box.y + box.height <= outer.y + outer.height
}

test "the whole list is inside the diagram and clear of the rest, on screen, on paper and as a file" {
  set_time_limit(3m)
  var saved =
    each(crowded_temple(), full_cap(1), full_cap(1).with_study(Study { smallest: 44, largest: 60 }))
  for preset in Preset.all[..7] { saved.add_region(preset.outline()) }
  tab = open_diagram(saved)
  listed = tab.texts(css(".listed-number"))
  file = download(tab, "Download SVG")
  lines = file.text().split_text(`class="listed-number"`).list()[1..]
  expect lines.map(line => without_tags(line.cut_text("</text>").0)) == listed

  for is_printing in [false, true] {
    tab.set_printing(is_printing)
    expect tab.texts(css(".listed-number")) == listed

    // The white background fills the file's bounds.
    bounds = tab.bounding_box(css("#diagram > rect"))
    var taken =
      tab.bounding_boxes(css("#diagram :is(.key, .region-key, .dash-key, .numbered-sensor)"))
    expect taken.all(box => is_inside(box, bounds))
    expect is_inside(tab.bounding_box(css(".subtitle")), bounds)
    for box in tab.bounding_boxes(css(".listed-number")) {
      expect is_inside(box, bounds) and not taken.any(other => other.overlaps(box))
      taken.push(box)
    }
  }
}

// The text of some markup that starts inside a tag.
fn without_tags(markup: Str) -> Text {
  markup.split('<').list().map(piece => piece.cut('>').1 else "").join("")
}
