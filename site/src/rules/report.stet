// The tables that a lab takes away.
import csv
import fields
import ./cap { CapSize }
import ./channels { Pair }
import ./coverage { Patch }
import ./flashing
import ./holders
import ./plan { Plan }
import ./regions

pub type Millimeters = Decimal(1)

pub data ChannelRow {
  number: Int,
  source: Text,
  source_holder: Text,
  detector: Text,
  detector_holder: Text,
  length: Millimeters,
  group: Int,
  senses: Text,
  usable_at: Text,
}

pub ChannelRow is fields.Fields

pub fn channel_rows(plan: Plan) -> List<ChannelRow> {
  groups = flashing.groups(plan.layout, plan.limits, plan.size)
  areas = plan.regions.map(region => (Text(region.title()), regions.spots_in([region.outline])))
  var rows = List<ChannelRow>()
  for i, channel in channels.find(plan.layout, plan.limits, plan.size) {
    patch = Patch.of(channel)
    sensed = areas.filter(((_, spots)) => spots.any(spot => patch.covers(spot)))
    rows.push(ChannelRow {
      number: i + 1,
      source: plan.layout.label_at(channel.source),
      source_holder: holders.name(channel.source),
      detector: plan.layout.label_at(channel.detector),
      detector_holder: holders.name(channel.detector),
      length: Millimeters.units(channel.length(plan.size)),
      group: flashing.number_of(channel.source, groups),
      senses: sensed.map(((title, _)) => title).join(", "),
      usable_at: size_range(channels.usable_sizes(channel, plan.limits)),
    })
  }

  rows
}

// A pair grows with the cap, so the sizes at which it's usable have no holes.
fn size_range(sizes: [CapSize]) -> Text {
  match (sizes.first(), sizes.last()) {
    (some(smallest), some(largest)) if smallest < largest => "{smallest} to {largest} cm"
    (some(only), _) => "{only} cm"
    else => ""
  }
}

// Each row says which cap it's for, since the numbers and the groups differ from size to size.
pub fn channel_csv(plan: Plan) -> Text {
  var sheet = csv.Writer.for_people(',')
  sheet.write_row([
    "Cap (cm)", "Channel", "Source", "Source holder", "Detector", "Detector holder", "Length (mm)",
    "Flashing group", "Senses", "Usable at",
  ])

  for row in channel_rows(plan) {
    sheet.write_row([
      "{plan.size}", "{row.number}", row.source, row.source_holder, row.detector,
      row.detector_holder, "{row.length}", "{row.group}", row.senses, row.usable_at,
    ])
  }

  sheet.take_text()
}
