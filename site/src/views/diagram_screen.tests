import test_tabs { BrowserTab, css, wait }
import ../helpers { open_plan, position_of, set_study }
import ../rules/examples { Example }
import ../rules/layout { Layout }
import ../rules/limits { Limits }
import ../rules/plan { Plan }
import ../rules/regions { Outline, Preset }
import ../samples { full_cap }

with test_tabs

fn open_diagram() -> BrowserTab {
  var saved = Plan { name: "Cats & <dogs>", layout: Layout.of("C4 Cz", "C2 CPz") }
  saved.add_region(Preset.visual.outline(), name: "Visual")
  saved.add_region(Outline.rounded_inside("C2 FCC4h C4 CCP4h"), name: "Hand")
  tab = open_plan(saved)
  tab.click("Diagram")
  tab
}

fn is_drawn_at(tab: BrowserTab, kind: Str, label: Str, x: F64, y: F64) -> Bool {
  (across, down) = position_of(tab, css(kind, text: label))
  across.is_near(x, 0.2) and down.is_near(y, 0.2)
}

test "the diagram numbers each sensor and channel in its place, as the table does" {
  // Neighbors are 22.5 degrees apart, which is 65.25 units.
  tab = open_diagram()
  expect is_drawn_at(tab, ".numbered-sensor", "S1", 130.5, 0.0)
  expect is_drawn_at(tab, ".numbered-sensor", "D2", 0.0, 65.25)
  expect tab.texts(css(".channel-number")) == ["1", "2", "3"]
  expect is_drawn_at(tab, ".channel-number", "1", 97.9, 0.0)
  expect is_drawn_at(tab, ".channel-number", "2", 32.6, 0.0)
  expect is_drawn_at(tab, ".channel-number", "3", 0.0, 32.6)
  expect tab.count(css("#diagram .channel-line")) == 3
  expect tab.count(css("#diagram .channel-line[d^='M130.5 '][d*='L65.']")) == 1
}

test "the key gives each sensor's holder and each source's group" {
  tab = open_diagram()
  expect tab.texts(css(".key")) == ["S1 C4 · group 1", "S2 Cz · group 2", "D1 C2", "D2 CPz"]
  expect tab.texts(css(".region-key")) == ["Visual, 0% covered", "Hand, 100% covered"]
  expect tab.texts(css(".subtitle"))
    == ["56 cm cap · 3 channels of 25 to 40 mm · 2 flashing groups at a reach of 60 mm"]
}

test "the download is an SVG file that stands by itself" {
  tab = open_diagram()
  file = helpers.download(tab, "Download SVG")
  expect file.name == "cats-dogs-diagram-56cm.svg"
  expect file.text().starts_with(`<svg xmlns="http://www.w3.org/2000/svg"`)
  expect file.text().contains("Cats &amp; &lt;dogs&gt;") and not file.text().contains("var(")
}

test "a study has one diagram, which dashes the channels that only some caps have" {
  tab = open_plan(Example.working_memory.plan())
  set_study(tab, 52, 60)
  tab.click("Diagram")
  expect tab.texts(css(".subtitle")) == [
    "52 to 60 cm caps · 22 channels of 25 to 40 mm, 10 on every cap · 6 flashing groups at a reach of 60 mm",
  ]
  expect tab.texts(css(".channel-number")) == List.filled_by(22, i => "{i + 1}")
  expect tab.count(css(".channel-line[stroke-dasharray]")) == 12
  expect tab.texts(css(".dash-key"))
    == ["A channel whose line and circle are dashed is usable on only some of the study's caps."]

  // Each is drawn afresh, so that nothing is left over from the size before.
  files = [52, 60].map(size => {
    tab.type("Cap size", "{size} cm cap")
    tab.reload()
    tab.click("Diagram")
    helpers.download(tab, "Download SVG")
  })

  expect files[0].name == "working-memory-diagram-52-60cm.svg" and files[0] == files[1]
  tab.type("Cap size", "54 cm cap")
  expect helpers.download(tab, "Download SVG") == files[0]
}

test "a study whose channels are all on every cap has no dashes, and no key for them" {
  tab = open_plan(Example.finger_tapping.plan())
  set_study(tab, 52, 60)
  tab.click("Diagram")
  expect tab.texts(css(".subtitle")) == [
    "52 to 60 cm caps · 20 channels of 28 to 40 mm, 20 on every cap · 3 flashing groups at a reach of 60 mm",
  ]
  expect tab.count(css("#diagram :is([stroke-dasharray], .dash-key)")) == 0
}

// Whether all of the diagram is inside the frame that would crop it.
fn is_whole(tab: BrowserTab) -> Bool {
  (frame, drawing) = (tab.bounding_box(css(".sheet")), tab.bounding_box(css("#diagram")))
  drawing.x >= frame.x - 1.0
    and drawing.y >= frame.y - 1.0
    and drawing.x + drawing.width <= frame.x + frame.width + 1.0
    and drawing.y + drawing.height <= frame.y + frame.height + 1.0
}

test "the whole diagram is printed after zooming in on it" {
  tab = open_diagram()
  tab.click("Zoom in")
  wait(1s)
  expect not is_whole(tab)
  tab.set_printing(true)
  expect is_whole(tab)
}

test "the printed diagram is the same however the one on the screen was moved" {
  tab = open_diagram()
  tab.resize(each(1280, 390), 800)
  tab.set_printing(true)
  unmoved = tab.bounding_box(css("#diagram"))
  expect is_whole(tab) and unmoved.width > 300.0

  tab.set_printing(false)
  tab.focus(css(".zoomable-frame"))
  for key in each("+ + +", "+ left up", "+ + right down").split(' ') { tab.press(key) }
  wait(1s)
  expect not is_whole(tab)
  tab.set_printing(true)
  expect tab.bounding_box(css("#diagram")) == unmoved
}

fn downloaded_svg(tab: BrowserTab) -> Text {
  tab.click("Diagram")
  helpers.download(tab, "Download SVG").text()
}

test "a line break that's pasted from a slide doesn't spoil the SVG file" {
  tab = open_plan(Plan.empty())
  tab.paste("Plan name", "Pilot\u{b}study")
  expect downloaded_svg(tab).contains(">Pilot study<")
}

test "whatever is in the names, the SVG file has only characters that XML allows" {
  var name = "Größe 脳 🧠"
  for code in List.filled_by(0xa1, code => code) + [0xd7ff, 0xe000, 0xfffe, 0xffff, 0x10ffff] {
    name.push_char(Char(code))
  }

  var saved = Plan { name, layout: Layout() }
  saved.add_region(Preset.visual.outline(), name: name)
  svg = downloaded_svg(open_plan(saved))
  expect svg.split_text("Größe 脳 🧠").list().size == 3

  // This is the rule Char of XML 1.0.
  for letter in svg.chars {
    expect Int(letter) is 0x9 | 0xa | 0xd | 0x20..=0xd7ff | 0xe000..=0xfffd | 0x10000..=0x10ffff
  }
}

test "a diagram with a long list fits one sheet of paper, so no page break cuts a line" {
  set_time_limit(3m)
  tab = open_plan(full_cap(1))
  tab.click("Diagram")
  tab.set_printing(true)

  // This is what letter paper has inside its margins, upright and on its side.
  for (width, height) in [(740, 980), (980, 740)] {
    tab.resize(width, height)
    expect is_whole(tab) and tab.bounding_box(css("#diagram")).height > 700.0
    expect tab.bounding_box(css("html")).height <= F64(height)
  }
}

fn is_under_a_button(tab: BrowserTab, target: Str) -> Bool {
  buttons = tab.bounding_boxes(css(".sheet button"))
  tab.bounding_boxes(target).any(box => buttons.any(button => button.overlaps(box)))
}

test "the zoom buttons don't cover the end of a long key" {
  tab = open_plan(Plan { ..full_cap(1), limits: Limits { shortest: 10, longest: 10 } })
  tab.click("Diagram")
  expect not is_under_a_button(tab, css(".key"))
}

test "the zoom buttons cover nothing of the unzoomed diagram, whatever its shape or the window's" {
  set_time_limit(3m)
  tab = open_plan(each(Plan.empty(), full_cap(1)))
  tab.click("Diagram")
  for (width, height) in [(1280, 800), (360, 740), (740, 360), (2400, 1400)] {
    tab.resize(width, height)
    expect tab.count(css(".sheet button")) == 3 and is_whole(tab)
    expect not is_under_a_button(tab, css("#diagram"))
  }
}
