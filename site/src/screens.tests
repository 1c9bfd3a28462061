// No claim says what a view draws. So these tests open generated plans, at every size and with any
// limits, and compare each screen with the model.
import csv
import test_tabs { BrowserTab, css }
import ./helpers { download, find_holder, open_plan, position_of, show_checks, total }
import ./model { Cap, Site }
import ./rules/cap { CapSize }
import ./rules/flashing
import ./rules/plan { Plan }
import ./rules/regions
import ./rules/sphere { Vector }
import ./samples { plan_from }

with test_tabs

// A page is slow to open, so a test tries at most this many plans at each size.
const seeds = 3

// The proved group of each source, from S1 on.
fn proved_turns(saved: Plan) -> List<Int> {
  groups = flashing.groups(saved.layout, saved.limits, saved.size, saved.twins)
  saved.layout.holders_of(:source).map(source => {
    (groups.find_where(group => group.has(source)) else panic("every source is in a group")) + 1
  })
}

fn spots_of(saved: Plan) -> List<Vector> {
  regions.spots_in(saved.regions.map(region => region.outline))
}

// What's drawn at a point of the diagram, which has 2.9 units to a degree and the nose at the top.
fn site_under(tab: BrowserTab, target: Str) -> Site {
  (x, y) = position_of(tab, target)
  Site { name: "", down: x.hypot(y) / 2.9, around: x.atan2(-y).to_degrees() }
}

test "the sidebar and the head show the plan's channels, gaps and warnings" {
  saved = plan_from(each(0..seeds), each(cap.sizes))
  expected = Cap.of(saved, saved.size)
  tab = open_plan(saved)
  tab.click("Flat map")
  expect tab.texts(css(".totals dt")) == ["Sources", "Detectors", "Channels", "Covered"]
  expect total(tab, "Sources") == "{expected.sources.size} of {saved.kit.sources}"
  expect total(tab, "Detectors") == "{expected.detectors.size} of {saved.kit.detectors}"
  expect total(tab, "Channels") == "{expected.channels().size}"
  expect total(tab, "Covered") == expected.covered(spots_of(saved))

  expect tab.texts(css(".bars .count"))
    == cap.sizes.map(size => "{Cap.of(saved, size).channels().size}")
  expect tab.texts(css(".percent"))
    == saved.regions.map(region => expected.covered(regions.spots_in([region.outline])))
  expect tab.count(css("#picture .channel")) == expected.channels().size
  for link in expected.channels() {
    expect tab.count(css("#picture [data-pair='{link.label()}']")) == 1
  }

  show_checks(tab)
  crowded = expected.too_close().map(
    link => "{link.label()} is only {link.millimeters()} mm long, which may dazzle the detector."
  )
  idle = expected.idle().map(sensor => "{sensor.label} in {sensor.site.name} is in no channel.")
  shortages = Int(expected.sources.size > saved.kit.sources)
    + Int(expected.detectors.size > saved.kit.detectors)
  expect tab.texts(css(".warnings span"))[shortages..].sorted() == (crowded + idle).sorted()
}

test "the sidebar lists and lights the proved groups, and only calls them the fewest if they are" {
  saved = plan_from(each(0..seeds), each(cap.sizes))
  (expected, turns) = (Cap.of(saved, saved.size), proved_turns(saved))
  expect expected.is_safe(turns)

  tab = open_plan(saved)
  tab.click("Flat map")
  tab.click("Flashing")
  count = turns.max() else 0
  expect tab.count(css(".groups li")) == count
  for group in 1..=count {
    var members = List<Text>()
    for i, turn in turns {
      if turn == group { members.push(expected.sources[i].label) }
    }

    tab.click("Group {group} {members.join(" ")}")
    expect tab.texts(css("#picture .source:not(.dimmed) text")) == members
  }

  is_called_fewest = tab.screen().contains("No fewer groups would do.")
  expect is_called_fewest == (count > 1 and count == expected.largest_crowd())
  expect not (is_called_fewest and expected.can_flash_in(count - 1))

  expect count == 0
    or tab.screen().contains(
      "within {saved.limits.reach} mm of one detector never share a group. These groups are for the {saved.size} cm cap"
    )
}

test "the channel table and its download have the plan's channels and the proved groups" {
  saved = plan_from(each(0..seeds), each(cap.sizes))
  (expected, turns) = (Cap.of(saved, saved.size), proved_turns(saved))
  var rows = List<Text>()
  for i, link in expected.channels() {
    (source, detector) = (link.source, link.detector)
    group = turns[expected.sources.find(source) else panic("it's one of the sources")]
    rows.push(
      "{i + 1}|{source.label}|{source.site.name}|{detector.label}|{detector.site.name}|{link.millimeters()}|{group}"
    )
  }

  tab = open_plan(saved)
  tab.click("Channels")
  for page, shown in rows.chunks(25) {
    if page > 0 { tab.click("Next page") }
    expect tab.texts(css("tbody td:nth-child(-n+7)")).chunks(7).map(cells => cells.join("|"))
      == shown
  }

  expect tab.count(css("tbody tr")) <= rows.size
  if rows.is_empty() { return }

  file = download(tab, "Download CSV")
  expect file.name == "untitled-plan-channels-{saved.size}cm.csv"
  expect csv.rows(file.text(), ',')[1..].map(cells => cells[..8].join("|"))
    == rows.map(row => "{saved.size}|{row}")
}

test "the comparison has each size's own channels and groups, whichever size is chosen" {
  saved = plan_from(seeds, each(cap.sizes))
  tab = open_plan(saved)
  tab.click("Cap sizes")
  expect tab.texts(css("#summary tbody td")).chunks(6).map(cells => cells.join("|"))
    == cap.sizes.map(size => {
      expected = Cap.of(saved, size)
      groups = proved_turns(Plan { ..saved, size }).max() else 0
      "{size} cm|{expected.channels().size}|{expected.covered(spots_of(saved))}|{groups}|{expected.too_close().size}|{expected.idle().size}"
    })
}

test "the pairs' table and its download mark what's usable at the plan's own limits" {
  saved = plan_from(seeds, each(cap.sizes))
  caps = cap.sizes.map(size => Cap.of(saved, size))
  var rows = List<List<Text>>()
  for i, _ in caps[0].links() {
    lengths = caps.map(sized => sized.usable_length(sized.links()[i]))
    if lengths.any(length => not length.is_empty()) { rows.push(lengths) }
  }

  tab = open_plan(saved)
  tab.click("Cap sizes")
  first_page = rows[..min(rows.size, 25)].flat_map(row => row)
  expect tab.texts(css("#pairs .usable")) == first_page.filter(length => not length.is_empty())
  if rows.is_empty() { return }

  file = download(tab, "Download CSV")
  expect csv.rows(file.text(), ',')[1..].map(cells => cells[2..].join("|"))
    == rows.map(row => row.join("|"))
}

test "a sensor's card lists all that it reaches, with the table's channel numbers" {
  saved = plan_from(seeds, each(cap.sizes))
  expected = Cap.of(saved, saved.size)
  tab = open_plan(saved)
  sensors = expected.sources + expected.detectors
  for sensor in [sensors[0], sensors[sensors.size - 1]] {
    var lines = List<Text>()
    for link in expected.links() {
      if link.length > expected.reach or (link.source != sensor and link.detector != sensor) {
        continue
      }

      other = if link.source == sensor { link.detector } else { link.source }
      verdict = match expected.channels().find(link) {
        some(i) => "channel {i + 1}"
        none if link.length < expected.shortest => "too close"
        none => "stray light"
      }

      lines.push("{other.label} {link.millimeters()} mm {verdict}")
    }

    find_holder(tab, sensor.site.name)
    expect tab.texts(css(".holder-card li")).sorted() == lines.sorted()
  }
}

test "the diagram has the table's numbers in their places, and the proved groups" {
  saved = plan_from(each(0..seeds), each(cap.sizes))
  (expected, turns) = (Cap.of(saved, saved.size), proved_turns(saved))
  tab = open_plan(saved)
  tab.click("Diagram")

  var key =
    (expected.sources + expected.detectors).map(sensor => "{sensor.label} {sensor.site.name}")
  for i, turn in turns { key[i].add(" · group {turn}") }
  expect tab.texts(css(".key")) == key
  expect tab.texts(css(".region-key")) == saved.regions.map(
    region => "{region.name}, {expected.covered(regions.spots_in([region.outline]))} covered"
  )

  channel_count = expected.channels().size.with_noun("channel", "channels")
  group_count = (turns.max() else 0).with_noun("flashing group", "flashing groups")
  expect tab.texts(css(".subtitle")) == [
    "{saved.size} cm cap · {channel_count} of {saved.limits.shortest} to {saved.limits.longest} mm · {group_count} at a reach of {saved.limits.reach} mm",
  ]

  for sensor in expected.sources + expected.detectors {
    expect model.arc(site_under(tab, css(".numbered-sensor", text: sensor.label)), sensor.site)
      < 0.05
  }

  // A number that isn't listed is on its channel, so going by way of it is no detour.
  listed = tab.texts(css(".listed-number"))
  expect tab.count(css(".channel-number")) + listed.size == expected.channels().size
  expect tab.count(css(".channel-line")) == expected.channels().size
  for i, link in expected.channels() {
    if listed.has("{i + 1} {link.label()}") { continue }
    (from, to) = (link.source.site, link.detector.site)
    number = site_under(tab, css(".channel-number", text: "{i + 1}"))
    expect model.arc(from, number) + model.arc(number, to) - model.arc(from, to) < 0.01
  }
}
