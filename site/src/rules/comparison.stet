// One layout, compared across all the cap sizes.
import csv
import fields
import ./cap { CapSize }
import ./channels
import ./coverage
import ./flashing
import ./holders
import ./limits { Fit }
import ./plan { Plan }
import ./regions
import ./report { Millimeters }

pub data SizeRow { size: Int, channels: Int, too_close: Int, idle: Int, covered: Int?, groups: Int }
pub SizeRow is fields.Fields

pub fn size_rows(plan: Plan) -> List<SizeRow> {
  wanted = regions.spots_in(plan.regions.map(region => region.outline))
  cap.sizes.map(size => {
    usable = channels.find(plan.layout, plan.limits, size)
    SizeRow {
      size,
      channels: usable.size,
      too_close: channels.too_close(plan.layout, plan.limits, size).size,
      idle: channels.idle(plan.layout, usable).size,
      covered: coverage.measure(wanted, usable).percent(),
      groups: flashing.groups(plan.layout, plan.limits, size).size,
    }
  })
}

// `lengths` and `fits` have an item for each cap size, from the smallest.
pub data PairRow { pair: Text, holders: Text, lengths: List<Millimeters>, fits: List<Fit> }
pub PairRow is fields.Fields

// Every pair that's usable at some size.
pub fn pair_rows(plan: Plan) -> List<PairRow> {
  channels.all_pairs(plan.layout)
    .filter(pair => not channels.usable_sizes(pair, plan.limits).is_empty())
    .map(pair => PairRow {
      pair: pair.label(plan.layout),
      holders: "{holders.name(pair.source)}–{holders.name(pair.detector)}",
      lengths: cap.sizes.map(size => Millimeters.units(pair.length(size))),
      fits: cap.sizes.map(size => plan.limits.fit(pair.length(size))),
    })
}

// A length is left out wherever the pair isn't usable.
pub fn pair_csv(plan: Plan) -> Text {
  var sheet = csv.Writer.for_people(',')
  titles: List<Text> = ["Pair", "Holders"]
  sheet.write_row(titles + cap.sizes.map(size => "Usable length at {size} cm (mm)"))
  for row in pair_rows(plan) {
    sheet.write_cell(row.pair)
    sheet.write_cell(row.holders)
    for i, length in row.lengths {
      sheet.write_cell(if row.fits[i] == :usable { "{length}" } else { "" })
    }

    sheet.end_row()
  }

  sheet.take_text()
}
