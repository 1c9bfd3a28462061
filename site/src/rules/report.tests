import ../model { Cap, Montage }
import ../samples { plan_from, study_from, twins_from }
import ./layout { Layout }
import ./limits { Limits, ReachMm }
import ./study { Study }

// The sizes at which something holds, of which the table gives the smallest and the largest.
fn sizes_where(plan: Plan, holds: fn(Cap) -> Bool) -> Text {
  sizes = cap.sizes.filter(size => holds(Cap.of(plan, size)))
  if sizes.size == 1 {
    "{sizes[0]} cm"
  } else {
    "{sizes[0]} to {sizes[0] + 2 * (sizes.size - 1)} cm"
  }
}

test "the CSV agrees with the model in every cell, and its groups are safe" (
  seed: Int,
  size: CapSize,
) {
  plan = plan_from(seed, size)
  expected = Cap.of(plan, size)
  turns = key_lines(plan).filter_map(line => line.group)
  expect turns.size == expected.sources.size and expected.is_safe(turns)

  rows = csv.rows(channel_csv(plan), ',')
  expect rows[0].join("|")
    == "Cap (cm)|Channel|Source|Source holder|Detector|Detector holder|Length (mm)|Flashing group|Senses|Usable at|Groups safe at"
  expect rows.size == expected.channels().size + 1
  for i, link in expected.channels() {
    group = turns[expected.sources.find(link.source) else panic("it's one of the sources")]
    sensed = plan.regions.filter(
      region => regions.spots_in([region.outline]).any(spot => link.senses(model.site_at(spot)))
    )
    expect rows[i + 1] == [
      "{size}",
      "{i + 1}",
      link.source.label,
      link.source.site.name,
      link.detector.label,
      link.detector.site.name,
      link.millimeters(),
      "{group}",
      sensed.map(region => region.name).join(", "),
      sizes_where(plan, sized => sized.channels().any(other => other.label() == link.label())),
      sizes_where(plan, sized => sized.is_safe(turns)),
    ]
  }
}

test "the table's groups follow the plan's size and its reach" {
  // Each source has a channel of its own. C2 is also an eighth of the circumference from C1, which
  // is 60 mm at 48 cm.
  (size, reach, groups) = each((48, 60, 2), (50, 60, 1), (56, 60, 1), (56, 70, 2), (44, 54, 1))
  limits = Limits { reach: ReachMm(reach) }
  plan = Plan { size: CapSize(size), limits, layout: Layout.of("C3 C2", "C1 C4") }
  expect channel_rows(plan).map(row => row.group).sorted() == [1, groups]
}

test "a study's CSV agrees with the model in every cell, whichever size is chosen" (
  seed: Int,
  study: Study,
) {
  plan = study_from(seed, study)
  expected = Montage.of(plan)
  turns = key_lines(plan).filter_map(line => line.group)
  expect turns.size == expected.chosen.sources.size
  expect expected.caps.all(sized => sized.is_safe(turns))

  text = channel_csv(plan)
  expect channel_csv(plan.with_size(44)) == text and channel_csv(plan.with_size(60)) == text
  rows = csv.rows(text, ',')
  titles = expected.caps.map(sized => "Length at {sized.size} cm (mm)").join("|")
  expect rows[0].join("|")
    == "Cap (cm)|Channel|Source|Source holder|Detector|Detector holder|{titles}|Flashing group|Senses|Usable at|Groups safe at"
  expect rows.size == expected.channels().size + 1
  for i, link in expected.channels() {
    sensed = plan.regions.filter(
      region => regions.spots_in([region.outline]).any(spot => link.senses(model.site_at(spot)))
    )
    expect rows[i + 1].join("|")
      == [
        "{study.smallest} to {study.largest}|{i + 1}",
        "{link.source.label}|{link.source.site.name}|{link.detector.label}|{link.detector.site.name}",
        expected.caps.map(sized => sized.usable_length(sized.fitted(link))).join("|"),
        "{turns[expected.chosen.sources.find(link.source) else panic("it's one of the sources")]}",
        sensed.map(region => region.name).join(", "),
        sizes_where(plan, sized => sized.is_usable(sized.fitted(link))),
        sizes_where(plan, sized => sized.is_safe(turns)),
      ].join("|")
  }
}

test "flashing twins together changes only the groups in the CSV and the key" (
  seed: Int,
  size: CapSize,
  study: Study?,
) {
  ticked = twins_from(seed, size).with_study(study)
  clear = Plan { ..ticked, twins: :ignored }
  expect channel_rows(ticked).map(row => ChannelRow { ..row, group: 0 })
    == channel_rows(clear).map(row => ChannelRow { ..row, group: 0 })
  expect key_lines(ticked).map(line => KeyLine { ..line, group: none })
    == key_lines(clear).map(line => KeyLine { ..line, group: none })
}
