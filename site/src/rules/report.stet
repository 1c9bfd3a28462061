// The tables that a lab takes away.
import csv
import fields
import ./cap { CapSize }
import ./channels { Pair }
import ./coverage { Patch }
import ./flashing
import ./holders { Holder }
import ./layout { Kind, Layout }
import ./limits { Fit, Limits }
import ./plan { Plan }
import ./regions
import ./twins { Pairing }

pub type Millimeters = Decimal(1)

// `length` and `fit` are on the chosen cap. `usable_lengths` has an item for each of the plan's
// caps, which is empty where the channel isn't usable.
pub data ChannelRow {
  number: Int,
  source: Text,
  source_holder: Text,
  detector: Text,
  detector_holder: Text,
  length: Millimeters,
  fit: Fit,
  usable_lengths: List<Text>,
  group: Int,
  senses: Text,
  usable_at: Text,
}

pub ChannelRow is fields.Fields

// The claims spell out which groups are a plan's own, so that they check `Plan.groups` too.
spec fn is_in_group(source: Holder, number: Int, plan: Plan) -> Bool {
  groups = flashing.groups(plan.layout, plan.limits, plan.smallest_size(), plan.twins)
  1 <= number <= groups.size and groups[number - 1].has(source)
}

// Whether the holders with these names are one and the same, or have no detector in reach of both
// on any of the plan's caps.
spec fn can_flash_together(one: Str, other: Str, plan: Plan) -> Bool {
  every a: Holder {
    every b: Holder {
      every sensor in plan.layout.sensors {
        if holders.name(a) == one and holders.name(b) == other and sensor.kind == :detector {
          a == b or every size: CapSize {
            not plan.is_for(size)
              or cap.distance(a, sensor.holder, size) > plan.limits.reach * 10
              or cap.distance(b, sensor.holder, size) > plan.limits.reach * 10
          }
        }
      }
    }
  }
}

proof fn groups_can_flash_together(plan: Plan) {
  claim every group in flashing.groups(plan.layout, plan.limits, plan.smallest_size(), plan.twins) {
    every a in group {
      every b in group { can_flash_together(holders.name(a), holders.name(b), plan) }
    }
  }

  holders.names_are_distinct()
  flashing.safe_on_larger_caps(plan.layout, plan.limits, plan.smallest_size(), plan.twins)
}

pub fn channel_rows(plan: Plan) -> List<ChannelRow> {
  // The rows are the plan's channels, in order, at its own sizes and limits.
  spec numbered = channels.numbered(plan.layout, plan.limits, plan.sizes())
  claim result.size == numbered.size and every i, row in result {
    row.number == i + 1
      and row.source == plan.layout.label_at(numbered[i].source)
      and row.source_holder == holders.name(numbered[i].source)
      and row.detector == plan.layout.label_at(numbered[i].detector)
      and row.detector_holder == holders.name(numbered[i].detector)
      and row.length.units == cap.distance(numbered[i].source, numbered[i].detector, plan.size)
      and row.fit == plan.limits.fit(numbered[i].length(plan.size))
      and row.usable_lengths
        == plan.sizes().map(size => usable_length(numbered[i], plan.limits, size))
      and is_in_group(numbered[i].source, row.group, plan)
  }

  // A lab that flashes the table's groups never lights one detector from two sources.
  claim every a in result {
    every b in result {
      a.group != b.group or can_flash_together(a.source_holder, b.source_holder, plan)
    }
  }

  proof groups_can_flash_together(plan)
  groups = plan.groups()
  areas = plan.regions.map(region => (Text(region.title()), regions.spots_in([region.outline])))
  sizes = plan.sizes()
  var rows = List<ChannelRow>()
  for i, channel in plan.numbered_channels() {
    patch = Patch.of(channel)
    sensed = areas.filter(((_, spots)) => spots.any(spot => patch.covers(spot)))
    rows.push(ChannelRow {
      number: i + 1,
      source: plan.layout.label_at(channel.source),
      source_holder: holders.name(channel.source),
      detector: plan.layout.label_at(channel.detector),
      detector_holder: holders.name(channel.detector),
      length: Millimeters.units(channel.length(plan.size)),
      fit: plan.limits.fit(channel.length(plan.size)),
      usable_lengths: sizes.map(size => usable_length(channel, plan.limits, size)),
      group: flashing.number_of(channel.source, groups),
      senses: sensed.map(((title, _)) => title).join(", "),
      usable_at: size_range(channels.usable_sizes(channel, plan.limits)),
    })
  }

  rows
}

// A lab that changes how twins flash can keep its channel list.
pub proof fn twins_change_no_channel(plan: Plan, pairing: Pairing) {
  claim if channel_rows(plan) returns before {
    if channel_rows(Plan { ..plan, twins: pairing }) returns after {
      after.size == before.size and every i, row in after {
        row.number == before[i].number
          and row.source == before[i].source
          and row.source_holder == before[i].source_holder
          and row.detector == before[i].detector
          and row.detector_holder == before[i].detector_holder
          and row.length.units == before[i].length.units
      }
    }
  }
}

fn usable_length(channel: Pair, limits: Limits, size: CapSize) -> Text {
  spec tenths = cap.distance(channel.source, channel.detector, size)
  claim result
    == if limits.shortest * 10 <= tenths <= limits.longest * 10 {
      "{Millimeters.units(tenths)}"
    } else {
      ""
    }

  if channel.is_usable(limits, size) { "{Millimeters.units(channel.length(size))}" } else { "" }
}

// The caps on which some groups are safe, as in "52 to 60 cm".
pub fn safe_range(together: [List<Holder>], layout: Layout, limits: Limits) -> Text {
  size_range(flashing.safe_sizes(together, layout, limits))
}

// Every distance grows with the cap, so neither a pair's usable sizes nor the groups' safe ones
// have holes.
fn size_range(sizes: [CapSize]) -> Text {
  match (sizes.first(), sizes.last()) {
    (some(smallest), some(largest)) if smallest < largest => "{smallest} to {largest} cm"
    (some(only), _) => "{only} cm"
    else => ""
  }
}

// The cell under a title, in a row that's counted from 0 below the titles.
spec fn cell(sheet: [List<Text>], row: Int, title: Str) -> Text? {
  (try sheet.get(row + 1)).get(try (try sheet.first()).find(title))
}

fn length_titles(plan: Plan) -> List<Text> {
  claim result.size == plan.sizes().size and every at, size in plan.sizes() {
    result[at] == if plan.study is none { "Length (mm)" } else { "Length at {size} cm (mm)" }
  }

  if plan.study is none { return ["Length (mm)"] }
  plan.sizes().map(size => "Length at {size} cm (mm)")
}

// Each row says which caps it's for, since the numbers and the groups differ from size to size.
fn channel_sheet(plan: Plan) -> List<List<Text>> {
  spec rows = channel_rows(plan)
  claim result.size == rows.size + 1 and every i, row in rows {
    cell(result, i, "Cap (cm)") == plan.size_text()
      and cell(result, i, "Channel") == "{row.number}"
      and cell(result, i, "Source") == row.source
      and cell(result, i, "Source holder") == row.source_holder
      and cell(result, i, "Detector") == row.detector
      and cell(result, i, "Detector holder") == row.detector_holder
      and (every at, title in length_titles(plan) {
        cell(result, i, title) == row.usable_lengths[at]
      })
      and cell(result, i, "Flashing group") == "{row.group}"
  }

  spec together = flashing.groups(plan.layout, plan.limits, plan.smallest_size(), plan.twins)
  claim every i in 0..rows.size {
    cell(result, i, "Groups safe at") == safe_range(together, plan.layout, plan.limits)
  }

  safe_at = safe_range(plan.groups(), plan.layout, plan.limits)
  top: List<List<Text>> = [titles(plan)]
  top + channel_rows(plan).map(row => cells(row, plan.size_text(), safe_at))
}

fn titles(plan: Plan) -> List<Text> {
  spec lengths = length_titles(plan)
  claim result.find("Cap (cm)") == 0
    and result.find("Channel") == 1
    and result.find("Source") == 2
    and result.find("Source holder") == 3
    and result.find("Detector") == 4
    and result.find("Detector holder") == 5
  claim every at, title in lengths { result.find(title) == 6 + at }
  claim result.find("Flashing group") == 6 + lengths.size
  claim result.find("Groups safe at") == 9 + lengths.size

  before: List<Text> = [
    "Cap (cm)", "Channel", "Source", "Source holder", "Detector", "Detector holder",
  ]
  after: List<Text> = ["Flashing group", "Senses", "Usable at", "Groups safe at"]
  before + length_titles(plan) + after
}

fn cells(row: ChannelRow, caps: Str, safe_at: Str) -> List<Text> {
  before: List<Text> = [
    caps,
    "{row.number}",
    row.source,
    row.source_holder,
    row.detector,
    row.detector_holder,
  ]
  after: List<Text> = ["{row.group}", row.senses, row.usable_at, safe_at]
  before + row.usable_lengths + after
}

pub fn channel_csv(plan: Plan) -> Text { as_csv(channel_sheet(plan)) }

pub fn as_csv(sheet: [List<Text>]) -> Text {
  var writer = csv.Writer.for_people(',')
  for row in sheet { writer.write_row(row) }
  writer.take_text()
}

// A line of the key beside the diagram. Only a source has a group.
pub data KeyLine { kind: Kind, label: Text, holder: Text, group: Int? }

// The sources and then the detectors, each in the order of their numbers.
pub fn key_lines(plan: Plan) -> List<KeyLine> {
  spec listed = plan.layout.holders_of(:source) + plan.layout.holders_of(:detector)
  claim result.size == listed.size and every i, line in result {
    line.kind == plan.layout.kind_at(listed[i])
      and line.label == plan.layout.label_at(listed[i])
      and line.holder == holders.name(listed[i])
      and match line.group {
        some(number) => is_in_group(listed[i], number, plan)
        none => line.kind == :detector
      }
  }

  // The key also has the sources that are in no channel, whose light can confuse one all the same.
  claim every a in result {
    every b in result {
      a.group is none or a.group != b.group or can_flash_together(a.holder, b.holder, plan)
    }
  }

  proof groups_can_flash_together(plan)
  groups = plan.groups()
  sources = plan.layout.holders_of(:source)
    .map(holder => key_line(plan, :source, holder, flashing.number_of(holder, groups)))

  sources + plan.layout.holders_of(:detector).map(holder => key_line(plan, :detector, holder, none))
}

fn key_line(plan: Plan, kind: Kind, holder: Holder, group: Int?) -> KeyLine {
  KeyLine { kind, label: plan.layout.label_at(holder), holder: holders.name(holder), group }
}
