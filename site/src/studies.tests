// These tests open generated plans that have a study, and compare each screen with the model.
import test_tabs { BrowserTab, css }
import ./helpers { drawn_gaps, find_holder, open_plan, show_checks, total }
import ./model { Montage }
import ./rules/plan { Plan }
import ./rules/regions
import ./samples { some_studies, whole_cap }

with test_tabs

fn listed_groups(saved: Plan) -> List<Text> {
  tab = open_plan(saved)
  tab.click("Flashing")
  tab.texts(css(".groups li, .summary small, .safe-sizes"))
}

test "the groups are those of the smallest cap by itself, and are safe on every cap" {
  set_time_limit(3m)
  saved = each(some_studies())
  expected = Montage.of(saved)
  shown = listed_groups(saved)
  expect shown == listed_groups(saved.with_size(44).with_study(none))

  turns = expected.caps[0].sources.map(source => {
    shown.find_where(line => line.starts_with("Group ") and "{line} ".contains(" {source.label} "))
      else panic("every source is in a group")
  })

  expect expected.caps.all(sized => sized.is_safe(turns))
}

test "the sidebar, the head and the cards have every cap's channels, under one set of numbers" {
  set_time_limit(3m)
  saved = each(some_studies())
  expected = Montage.of(saved)
  numbered = expected.channels()
  tab = open_plan(saved)
  tab.click("Flat map")
  expect total(tab, "Channels") == "{numbered.size} {expected.on_every_cap()} on every cap"
  expect tab.count(css("#picture .channel")) == numbered.size
  for link in numbered {
    look = if expected.fault(link) is none { ":not(.unusable)" } else { ".unusable" }
    expect tab.count(css("#picture {look}[data-pair='{link.label()}']")) == 1
  }

  for source in expected.chosen.sources[..min(expected.chosen.sources.size, 3)] {
    var lines = List<Text>()
    for i, link in numbered {
      if link.source != source { continue }
      fault = expected.fault(link).map(words => ", {words}") else ""
      lines.push("{link.detector.label} {link.millimeters()} mm channel {i + 1}{fault}")
    }

    find_holder(tab, source.site.name)
    expect tab.texts(css(".holder-card li")).filter(line => line.contains("channel")).sorted()
      == lines.sorted()
  }
}

test "the table has every cap's channels, and says which aren't usable on the chosen one" {
  set_time_limit(3m)
  saved = each(some_studies())
  expected = Montage.of(saved)
  var rows = List<Text>()
  for i, link in expected.channels() {
    fault = expected.fault(link).map(words => " {words}") else ""
    rows.push(
      "{i + 1}|{link.source.label}|{link.source.site.name}|{link.detector.label}|{link.detector.site.name}|{link.millimeters()}{fault}"
    )
  }

  tab = open_plan(saved)
  tab.click("Channels")
  expect tab.has_text(css("hgroup"), "with {expected.on_every_cap()} on every cap.")
  for page, shown in rows.chunks(25) {
    if page > 0 { tab.click("Next page") }
    expect tab.texts(css("tbody td:nth-child(-n+6)")).chunks(6).map(cells => cells.join("|"))
      == shown
  }
}

test "the shares and the amber dots count a spot as covered just if every cap senses it" {
  set_time_limit(3m)
  var saved = each(some_studies())
  saved.add_region(whole_cap())
  expected = Montage.of(saved)
  tab = open_plan(saved)
  tab.click("Flat map")
  expect tab.texts(css(".percent"))
    == saved.regions.map(region => expected.covered(regions.spots_in([region.outline])))

  wanted = regions.spots_in(saved.regions.map(region => region.outline))
  expect total(tab, "Covered") == expected.covered(wanted)
  expect drawn_gaps(tab) == expected.gaps(wanted)
}

test "the checks list each close pair and each idle sensor of any cap, once" {
  set_time_limit(3m)
  saved = each(some_studies())
  expected = Montage.of(saved)
  smallest = expected.caps[0]
  var lines = smallest.links()
    .filter(link => expected.caps.any(sized => sized.fitted(link).length < sized.shortest))
    .map(
      link => "{link.label()} is only {link.millimeters()} mm long at {smallest.size} cm, which may dazzle the detector."
    )

  for sensor in smallest.sources + smallest.detectors {
    sizes = expected.caps.filter(sized => sized.idle().has(sensor)).map(sized => "{sized.size}")
    if sizes.is_empty() { continue }
    lines.push("{sensor.label} in {sensor.site.name} is in no channel at {sizes.join(", ")} cm.")
  }

  tab = open_plan(saved)
  show_checks(tab)
  expect tab.texts(css(".warnings span")).filter(line => not line.contains("instrument")).sorted()
    == lines.sorted()
}

test "the diagram has each of the study's numbers once, and dashes just those that some cap lacks" {
  set_time_limit(3m)
  saved = each(some_studies())
  expected = Montage.of(saved)
  tab = open_plan(saved)
  tab.click("Diagram")
  listed = tab.texts(css(".listed-number"))
  var on_cap = List<Text>(), dashed = List<Text>()
  for i, link in expected.channels() {
    is_partial = expected.caps_using(link) < expected.caps.size
    line = css(".channel-line:nth-child({i + 1} of .channel-line)")
    expect (tab.attribute(line, "stroke-dasharray") is not none) == is_partial
    if listed.has("{i + 1} {link.label()}") { continue }
    on_cap.push("{i + 1}")
    if is_partial { dashed.push("{i + 1}") }
  }

  expect on_cap.size + listed.size == expected.channels().size
  expect tab.texts(css(".channel-number")) == on_cap
  expect tab.texts(css(".channel-number [stroke-dasharray] + text")) == dashed
  expect tab.count(css(".dash-key")) == Int(expected.on_every_cap() < expected.channels().size)
  expect tab.texts(css(".region-key")) == saved.regions.map(
    region => "{region.name}, {expected.covered(regions.spots_in([region.outline]))} covered"
  )
}
