import csv
import ../model { Cap }
import ../samples { plan_from }

test "each size's totals agree with the model" (seed: Int, chosen: CapSize) {
  plan = plan_from(seed, chosen)
  wanted = regions.spots_in(plan.regions.map(region => region.outline))
  rows = size_rows(plan)
  expect rows.map(row => row.size) == [44, 46, 48, 50, 52, 54, 56, 58, 60]
  for row in rows {
    expected = Cap.of(plan, row.size)
    expect row.channels == expected.channels().size
    expect row.too_close == expected.too_close().size and row.idle == expected.idle().size
    expect (row.covered.map(percent => "{percent}%") else "–") == expected.covered(wanted)

    // The groups needn't be the fewest, but on a plan this small they're at most one more.
    expect expected.can_flash_in(row.groups)
    expect row.groups < 2 or not expected.can_flash_in(row.groups - 2)
  }
}

test "the CSV has the model's lengths, wherever a pair is usable" (seed: Int, chosen: CapSize) {
  plan = plan_from(seed, chosen)
  caps = cap.sizes.map(size => Cap.of(plan, size))
  var expected = List<List<Text>>()
  for i, link in caps[0].links() {
    lengths = caps.map(sized => sized.usable_length(sized.links()[i]))
    names: List<Text> = [link.label(), "{link.source.site.name}–{link.detector.site.name}"]
    if lengths.any(length => not length.is_empty()) { expected.push(names + lengths) }
  }

  rows = csv.rows(pair_csv(plan), ',')
  expect rows[0].size == 11 and rows[0][..3] == ["Pair", "Holders", "Usable length at 44 cm (mm)"]
  expect rows[1..] == expected
}
