// One layout, compared across all the cap sizes.
import fields
import ./cap { CapSize }
import ./channels { Pair }
import ./coverage
import ./flashing
import ./holders
import ./limits { Fit }
import ./plan { Plan }
import ./regions
import ./report { Millimeters }

pub data SizeRow { size: Int, channels: Int, too_close: Int, idle: Int, covered: Int?, groups: Int }
pub SizeRow is fields.Fields

pub fn size_rows(plan: Plan) -> List<SizeRow> {
  // Each row counts what the plan has on a cap of that row's size.
  claim result.size == cap.sizes.size and every i, size in cap.sizes {
    usable = channels.find(plan.layout, plan.limits, size)
    result[i].size == size
      and result[i].channels == usable.size
      and result[i].too_close == channels.too_close(plan.layout, plan.limits, size).size
      and result[i].idle == channels.idle(plan.layout, usable).size
      and result[i].groups == flashing.groups(plan.layout, plan.limits, size, plan.twins).size
      and result[i].covered
        == coverage.measure(regions.spots_in(plan.regions.map(region => region.outline)), [usable])
          .percent()
  }

  wanted = plan.wanted_spots()
  cap.sizes.map(size => {
    usable = channels.find(plan.layout, plan.limits, size)
    SizeRow {
      size,
      channels: usable.size,
      too_close: channels.too_close(plan.layout, plan.limits, size).size,
      idle: channels.idle(plan.layout, usable).size,
      covered: coverage.measure(wanted, [usable]).percent(),
      groups: flashing.groups(plan.layout, plan.limits, size, plan.twins).size,
    }
  })
}

// `lengths` and `fits` have an item for each cap size, from the smallest.
pub data PairRow { pair: Text, holders: Text, lengths: List<Millimeters>, fits: List<Fit> }
pub PairRow is fields.Fields

// The row names this pair, has its length at each size, and calls it usable just where it's a
// channel.
spec fn describes(row: PairRow, pair: Pair, plan: Plan) -> Bool {
  row.pair == "{plan.layout.label_at(pair.source)}–{plan.layout.label_at(pair.detector)}"
    and row.holders == "{holders.name(pair.source)}–{holders.name(pair.detector)}"
    and row.lengths.size == cap.sizes.size
    and row.fits.size == cap.sizes.size
    and every i, size in cap.sizes {
      row.lengths[i].units == cap.distance(pair.source, pair.detector, size)
        and (row.fits[i] == :usable) == channels.find(plan.layout, plan.limits, size).has(pair)
    }
}

// Every pair that's usable at some size.
pub fn pair_rows(plan: Plan) -> List<PairRow> {
  spec listed = channels.all_pairs(plan.layout).filter(pair => any size in cap.sizes {
    channels.find(plan.layout, plan.limits, size).has(pair)
  })

  claim result.size == listed.size and every i, row in result { describes(row, listed[i], plan) }

  prove every pair in channels.all_pairs(plan.layout) {
    every size in cap.sizes {
      channels.usable_sizes(pair, plan.limits).has(size)
        == channels.find(plan.layout, plan.limits, size).has(pair)
    }
  }

  proof filter_same(
    channels.all_pairs(plan.layout),
    pair => not channels.usable_sizes(pair, plan.limits).is_empty(),
    pair => any size in cap.sizes { channels.find(plan.layout, plan.limits, size).has(pair) },
  )

  channels.all_pairs(plan.layout)
    .filter(pair => not channels.usable_sizes(pair, plan.limits).is_empty())
    .map(pair => PairRow {
      pair: pair.label(plan.layout),
      holders: "{holders.name(pair.source)}–{holders.name(pair.detector)}",
      lengths: cap.sizes.map(size => Millimeters.units(pair.length(size))),
      fits: cap.sizes.map(size => plan.limits.fit(pair.length(size))),
    })
}

// A length is left out wherever the pair isn't usable.
fn pair_sheet(plan: Plan) -> List<List<Text>> {
  spec rows = pair_rows(plan)
  claim result.size == rows.size + 1
    and every i, size in cap.sizes { result[0].get(i + 2) == "Usable length at {size} cm (mm)" }

  claim every at, row in rows {
    cells = result[at + 1]
    cells.size == cap.sizes.size + 2
      and cells[0] == row.pair
      and cells[1] == row.holders
      and every i, fit in row.fits {
        cells[i + 2] == if fit == :usable { "{row.lengths[i]}" } else { "" }
      }
  }

  titles: List<Text> = ["Pair", "Holders"]
  var sheet: List<List<Text>> = [titles + cap.sizes.map(size => "Usable length at {size} cm (mm)")]
  for row in pair_rows(plan) {
    var cells: List<Text> = [row.pair, row.holders]
    for i, length in row.lengths {
      cells.push(if row.fits[i] == :usable { "{length}" } else { "" })
    }

    sheet.push(cells)
  }

  sheet
}

pub fn pair_csv(plan: Plan) -> Text { report.as_csv(pair_sheet(plan)) }
