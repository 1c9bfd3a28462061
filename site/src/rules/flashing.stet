// Which sources can flash at the same moment. A detector can't tell two sources' light apart, so
// sources that reach the same detector have to take turns.
import ./cap { CapSize }
import ./channels
import ./coloring
import ./holders { Holder }
import ./layout { Layout, Sensor }
import ./limits { Limits }
import ./twins { Pairing }

// Light also reaches a detector that's too close to make a channel, or a little too far.
pub fn reaches(source: Holder, detector: Holder, limits: Limits, size: CapSize) -> Bool {
  cap.distance(source, detector, size) <= limits.reach * 10
}

// A source, and the detectors that its light reaches.
data Beam { source: Holder, detectors: List<Holder> }

fn Beam.clashes_with(self, other: Beam) -> Bool {
  @detectors.any(detector => other.detectors.has(detector))
}

fn beams(layout: Layout, limits: Limits, size: CapSize) -> List<Beam> {
  claim every beam in result {
    every sensor in layout.sensors {
      if sensor.kind == :detector and reaches(beam.source, sensor.holder, limits, size) {
        beam.detectors.has(sensor.holder)
      }
    }
  }

  claim result.map(beam => beam.source) == layout.holders_of(:source)

  detectors = layout.holders_of(:detector)
  layout.holders_of(:source).map(source => Beam {
    source,
    detectors: detectors.filter(detector => reaches(source, detector, limits, size)),
  })
}

// Sorts the sources into groups that flash one after another.
pub fn groups(
  layout: Layout,
  limits: Limits,
  size: CapSize,
  pairing: Pairing,
) -> List<List<Holder>> {
  // Two sources that reach the same detector are never in the same group.
  claim every group in result {
    every a in group {
      every b in group {
        every sensor in layout.sensors {
          a == b
            or sensor.kind != :detector
            or cap.distance(a, sensor.holder, size) > limits.reach * 10
            or cap.distance(b, sensor.holder, size) > limits.reach * 10
        }
      }
    }
  }

  // The groups hold all the sources and nothing else, and no source is in two of them.
  claim every holder: Holder {
    (any group in result { group.has(holder) })
      == layout.sensors.has(Sensor { kind: :source, holder })
  }

  claim every later in 0..result.size {
    every earlier in 0..later {
      every source in result[earlier] { not result[later].has(source) }
    }
  }

  lit = beams(layout, limits, size)
  colors = match pairing {
    :ignored => color_beams(lit)
    :together => color_twins_alike(lit)
  }

  by_color(lit.map(beam => beam.source), colors)
}

fn color_beams(lit: [Beam]) -> List<Size> {
  coloring.color(lit.map(a => lit.map(b => a.clashes_with(b))))
}

// Two twins are colored as one source that has the light of both.
fn color_twins_alike(lit: [Beam]) -> List<Size> {
  leaders = lit.filter(beam => beam.leader(lit) == beam.source)
  colors = color_beams(leaders.map(beam => beam.with_partner(lit)))
  lit.map(beam => {
    leader = beam.leader(lit)
    colors[leaders.find_where(other => other.source == leader) else panic("a leader leads itself")]
  })
}

// The twin that this source can flash with. Twins that reach one detector have to take turns, like
// any other sources.
fn Beam.partner(self, lit: [Beam]) -> Beam? {
  twin = try lit.first_where(other => twins.are_opposite(@source, other.source))
  if @clashes_with(twin) { none } else { twin }
}

// The one of two partners that stands for both. A source that has no partner stands for itself.
fn Beam.leader(self, lit: [Beam]) -> Holder {
  partner = @partner(lit) else return @source
  min(@source, partner.source)
}

fn Beam.with_partner(self, lit: [Beam]) -> Beam {
  partner = @partner(lit) else return self
  Beam { source: @source, detectors: @detectors + partner.detectors }
}

fn by_color(sources: [Holder], colors: [Size]) -> List<List<Holder>> {
  proved require sources.size == colors.size
  claim every color, group in result {
    every source in group {
      any i in 0..sources.size { sources[i] == source and colors[i] == color }
    }
  }

  claim every i, source in sources { colors[i] < result.size and result[colors[i]].has(source) }

  var found = List<List<Holder>>.filled((colors.max() else -1) + 1, [])
  for i, source in sources { found[colors[i]].push(source) }
  found
}

// No two sources that flash together reach one detector, whether or not they're in a channel.
spec fn are_safe(together: [List<Holder>], layout: Layout, limits: Limits, size: CapSize) -> Bool {
  every group in together {
    every a in group {
      every b in group {
        every sensor in layout.sensors {
          a == b
            or sensor.kind != :detector
            or cap.distance(a, sensor.holder, size) > limits.reach * 10
            or cap.distance(b, sensor.holder, size) > limits.reach * 10
        }
      }
    }
  }
}

// The caps on which these groups can be used as they are, from the smallest.
pub fn safe_sizes(together: [List<Holder>], layout: Layout, limits: Limits) -> List<CapSize> {
  claim every size: CapSize { result.has(size) == are_safe(together, layout, limits, size) }

  cap.sizes.filter(size => not has_confusion(together, layout, limits, size))
}

fn has_confusion(together: [List<Holder>], layout: Layout, limits: Limits, size: CapSize) -> Bool {
  claim result == not are_safe(together, layout, limits, size)

  for sensor in layout.sensors {
    if sensor.kind != :detector { continue }
    for group in together {
      shining = group.filter(source => reaches(source, sensor.holder, limits, size))
      if shining.any(source => source != shining[0]) { return true }
    }
  }

  false
}

// Groups are numbered from 1.
pub fn number_of(source: Holder, among: [List<Holder>]) -> Int {
  claim 1 <= result <= among.size and among[result - 1].has(source)

  (among.find_where(group => group.has(source)) else panic("every source is in a group")) + 1
}

// No grouping can do with fewer groups than this, since the sources that reach one detector all
// need a turn of their own.
pub fn fewest_possible(layout: Layout, limits: Limits, size: CapSize) -> Int {
  sources = layout.holders_of(:source)
  crowds = layout.holders_of(:detector)
    .map(detector => sources.count(source => reaches(source, detector, limits, size)))

  max(crowds.max() else 0, min(sources.size, 1))
}

// Any way of giving each source a turn, however it was found, takes at least `fewest_possible`
// turns if it keeps apart the sources that reach one detector. `turn_of` is indexed by holder.
pub proof fn no_fewer_would_do(
  layout: Layout,
  limits: Limits,
  size: CapSize,
  turn_of: [Int],
  turns: Size,
) {
  require turn_of.size == holders.count
  require every source in layout.holders_of(:source) { 0 <= turn_of[source] < turns }
  require every a in layout.holders_of(:source) {
    every b in layout.holders_of(:source) {
      every detector in layout.holders_of(:detector) {
        a == b
          or turn_of[a] != turn_of[b]
          or cap.distance(a, detector, size) > limits.reach * 10
          or cap.distance(b, detector, size) > limits.reach * 10
      }
    }
  }

  claim fewest_possible(layout, limits, size) <= turns

  sources = layout.holders_of(:source)
  prove every detector in layout.holders_of(:detector) {
    sources.count(source => reaches(source, detector, limits, size)) <= turns
  } by {
    crowd = sources.filter(source => reaches(source, detector, limits, size))
    pigeonhole_in_range(crowd, source => turn_of[source], 0, turns)
  }
}

// Whatever the limits are, no other source in a channel's group makes a channel with its detector,
// or sits even closer to it.
pub proof fn no_channel_is_confused(
  layout: Layout,
  limits: Limits,
  size: CapSize,
  pairing: Pairing,
) {
  claim every channel in channels.find(layout, limits, size) {
    every group in groups(layout, limits, size, pairing) {
      every other in group {
        other == channel.source
          or not group.has(channel.source)
          or cap.distance(other, channel.detector, size) > limits.longest * 10
      }
    }
  }
}

// A plan's groups are always called safe on the cap that they were worked out for.
pub proof fn safe_at_own_size(layout: Layout, limits: Limits, size: CapSize, pairing: Pairing) {
  claim safe_sizes(groups(layout, limits, size, pairing), layout, limits).has(size)
}

// The groups of a study's smallest cap are safe on every larger one.
pub proof fn safe_on_larger_caps(
  layout: Layout,
  limits: Limits,
  smallest: CapSize,
  pairing: Pairing,
) {
  claim every size: CapSize {
    size < smallest or are_safe(groups(layout, limits, smallest, pairing), layout, limits, size)
  }

  cap.never_shorter_than_on(smallest)
}
