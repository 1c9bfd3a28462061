// Which sources can flash at the same moment. A detector can't tell two sources' light apart, so
// sources that reach the same detector have to take turns.
import ./cap { CapSize }
import ./channels
import ./coloring
import ./holders { Holder }
import ./layout { Layout, Sensor }
import ./limits { Limits }
import ./twins { Pairing }

// Light also reaches a detector that's too close to make a channel, or a little too far.
pub fn reaches(source: Holder, detector: Holder, limits: Limits, size: CapSize) -> Bool {
  cap.distance(source, detector, size) <= limits.reach * 10
}

// A source, and the detectors that its light reaches.
data Beam { source: Holder, detectors: List<Holder> }

fn Beam.clashes_with(self, other: Beam) -> Bool {
  @detectors.any(detector => other.detectors.has(detector))
}

fn Beam.joined_with(self, other: Beam) -> Beam {
  claim every detector: Holder {
    result.detectors.has(detector) == (@detectors.has(detector) or other.detectors.has(detector))
  }

  added = other.detectors.filter(detector => not @detectors.has(detector))
  Beam { source: @source, detectors: @detectors + added }
}

fn beams(layout: Layout, limits: Limits, size: CapSize) -> List<Beam> {
  claim every beam in result {
    every holder: Holder {
      beam.detectors.has(holder)
        == (layout.sensors.has(Sensor { kind: :detector, holder })
          and reaches(beam.source, holder, limits, size))
    }
  }

  claim result.map(beam => beam.source) == layout.holders_of(:source)

  detectors = layout.holders_of(:detector)
  layout.holders_of(:source).map(source => Beam {
    source,
    detectors: detectors.filter(detector => reaches(source, detector, limits, size)),
  })
}

// Sorts the sources into groups that flash one after another.
pub fn groups(
  layout: Layout,
  limits: Limits,
  size: CapSize,
  pairing: Pairing,
) -> List<List<Holder>> {
  // Two sources that reach the same detector are never in the same group.
  claim every group in result {
    every a in group {
      every b in group {
        every sensor in layout.sensors {
          a == b
            or sensor.kind != :detector
            or cap.distance(a, sensor.holder, size) > limits.reach * 10
            or cap.distance(b, sensor.holder, size) > limits.reach * 10
        }
      }
    }
  }

  // The groups hold all the sources and nothing else, and no source is in two of them.
  claim every holder: Holder {
    (any group in result { group.has(holder) })
      == layout.sensors.has(Sensor { kind: :source, holder })
  }

  claim every later in 0..result.size {
    every earlier in 0..later {
      every source in result[earlier] { not result[later].has(source) }
    }
  }

  // If twins are wanted together, only a detector that both reach can keep two apart.
  claim if pairing == :together {
    every a in layout.holders_of(:source) {
      every b in layout.holders_of(:source) {
        holders.opposite(a) != b
          or (any group in result { group.has(a) and group.has(b) })
          or any detector in layout.holders_of(:detector) {
            cap.distance(a, detector, size) <= limits.reach * 10
              and cap.distance(b, detector, size) <= limits.reach * 10
          }
      }
    }
  }

  lit = beams(layout, limits, size)
  colors = match pairing {
    :ignored => color_beams(lit)
    :together => color_twins_alike(lit)
  }

  // Two sources of one color don't clash, so no detector is in reach of both.
  prove every i, a in lit {
    every j, b in lit {
      every sensor in layout.sensors {
        i == j
          or colors[i] != colors[j]
          or sensor.kind != :detector
          or not reaches(a.source, sensor.holder, limits, size)
          or not reaches(b.source, sensor.holder, limits, size)
      }
    }
  }

  // Two sources only clash over a detector that's in the layout.
  prove every a in lit {
    every b in lit {
      not a.clashes_with(b) or any detector in layout.holders_of(:detector) {
        reaches(a.source, detector, limits, size) and reaches(b.source, detector, limits, size)
      }
    }
  } by {
    if a.detectors.first_where(detector => b.detectors.has(detector)) is some(shared) {
      prove layout.holders_of(:detector).has(shared)
    }
  }

  by_color(lit.map(beam => beam.source), colors)
}

spec fn keeps_clashes_apart(colors: [Size], lit: [Beam]) -> Bool {
  colors.size == lit.size and every i, a in lit {
    every j, b in lit { i == j or colors[i] != colors[j] or not a.clashes_with(b) }
  }
}

spec fn has_distinct_sources(lit: [Beam]) -> Bool {
  every i, a in lit {
    every j, b in lit { i == j or a.source != b.source }
  }
}

fn color_beams(lit: [Beam]) -> List<Size> {
  claim keeps_clashes_apart(result, lit)

  coloring.color(lit.map(a => lit.map(b => a.clashes_with(b))))
}

// Two twins are colored as one source that has the light of both.
fn color_twins_alike(lit: [Beam]) -> List<Size> {
  proved require has_distinct_sources(lit)
  claim keeps_clashes_apart(result, lit)
  claim every i, a in lit {
    every j, b in lit {
      holders.opposite(a.source) != b.source or a.clashes_with(b) or result[i] == result[j]
    }
  }

  twin_index = twin_indexes(lit)

  // The earlier of two twins stands for both.
  leaders = List.filled_by(lit.size, i => Size(i)).filter(i => i <= twin_index[i])
  joined = leaders.map(i => lit[i].joined_with(lit[twin_index[i]]))
  colors = color_beams(joined)
  places = List.filled_by(lit.size, i => {
    leaders.find(min(Size(i), twin_index[i])) else panic("one of two twins is the earlier")
  })

  // A source's place has all of its light, and is shared with nobody but its twin.
  prove every i, beam in lit {
    every detector in beam.detectors { joined[places[i]].detectors.has(detector) }
  }

  prove every i in 0..lit.size {
    every j in 0..lit.size { (places[i] == places[j]) == (i == j or twin_index[i] == j) }
  }

  places.map(place => colors[place])
}

// The index of each source's twin, or its own index if it has no twin that it can flash with. Twins
// that reach one detector have to take turns, like any other sources.
fn twin_indexes(lit: [Beam]) -> List<Size> {
  proved require has_distinct_sources(lit)
  claim result.size == lit.size
    and every i, twin in result { twin < lit.size and result[twin] == i }

  claim every i, a in lit {
    every j, b in lit {
      i == j
        or (result[i] == j) == (holders.opposite(a.source) == b.source and not a.clashes_with(b))
    }
  }

  proof holders.sides_are_paired()
  List.filled_by(lit.size, i => {
    twin = lit.find_where(other => other.source == holders.opposite(lit[i].source)) else Size(i)
    if lit[i].clashes_with(lit[twin]) { Size(i) } else { twin }
  })
}

fn by_color(sources: [Holder], colors: [Size]) -> List<List<Holder>> {
  proved require sources.size == colors.size
  claim every color, group in result {
    every source in group {
      any i in 0..sources.size { sources[i] == source and colors[i] == color }
    }
  }

  claim every i, source in sources { colors[i] < result.size and result[colors[i]].has(source) }

  var found = List<List<Holder>>.filled((colors.max() else -1) + 1, [])
  for i, source in sources { found[colors[i]].push(source) }
  found
}

// No two sources that flash together reach one detector, whether or not they're in a channel.
spec fn are_safe(together: [List<Holder>], layout: Layout, limits: Limits, size: CapSize) -> Bool {
  every group in together {
    every a in group {
      every b in group {
        every sensor in layout.sensors {
          a == b
            or sensor.kind != :detector
            or cap.distance(a, sensor.holder, size) > limits.reach * 10
            or cap.distance(b, sensor.holder, size) > limits.reach * 10
        }
      }
    }
  }
}

// The caps on which these groups can be used as they are, from the smallest.
pub fn safe_sizes(together: [List<Holder>], layout: Layout, limits: Limits) -> List<CapSize> {
  claim every size: CapSize { result.has(size) == are_safe(together, layout, limits, size) }

  cap.sizes.filter(size => not has_confusion(together, layout, limits, size))
}

fn has_confusion(together: [List<Holder>], layout: Layout, limits: Limits, size: CapSize) -> Bool {
  claim result == not are_safe(together, layout, limits, size)

  for sensor in layout.sensors {
    if sensor.kind != :detector { continue }
    for group in together {
      shining = group.filter(source => reaches(source, sensor.holder, limits, size))
      if shining.any(source => source != shining[0]) { return true }
    }
  }

  false
}

// Groups are numbered from 1.
pub fn number_of(source: Holder, among: [List<Holder>]) -> Int {
  claim 1 <= result <= among.size and among[result - 1].has(source)

  (among.find_where(group => group.has(source)) else panic("every source is in a group")) + 1
}

// No grouping can do with fewer groups than this, since the sources that reach one detector all
// need a turn of their own.
pub fn fewest_possible(layout: Layout, limits: Limits, size: CapSize) -> Int {
  sources = layout.holders_of(:source)
  crowds = layout.holders_of(:detector)
    .map(detector => sources.count(source => reaches(source, detector, limits, size)))

  max(crowds.max() else 0, min(sources.size, 1))
}

// Any way of giving each source a turn, however it was found, takes at least `fewest_possible`
// turns if it keeps apart the sources that reach one detector. `turn_of` is indexed by holder.
pub proof fn no_fewer_would_do(
  layout: Layout,
  limits: Limits,
  size: CapSize,
  turn_of: [Int],
  turns: Size,
) {
  require turn_of.size == holders.count
  require every source in layout.holders_of(:source) { 0 <= turn_of[source] < turns }
  require every a in layout.holders_of(:source) {
    every b in layout.holders_of(:source) {
      every detector in layout.holders_of(:detector) {
        a == b
          or turn_of[a] != turn_of[b]
          or cap.distance(a, detector, size) > limits.reach * 10
          or cap.distance(b, detector, size) > limits.reach * 10
      }
    }
  }

  claim fewest_possible(layout, limits, size) <= turns

  sources = layout.holders_of(:source)
  prove every detector in layout.holders_of(:detector) {
    sources.count(source => reaches(source, detector, limits, size)) <= turns
  } by {
    crowd = sources.filter(source => reaches(source, detector, limits, size))
    pigeonhole_in_range(crowd, source => turn_of[source], 0, turns)
  }
}

// Whatever the limits are, no other source in a channel's group makes a channel with its detector,
// or sits even closer to it.
pub proof fn no_channel_is_confused(
  layout: Layout,
  limits: Limits,
  size: CapSize,
  pairing: Pairing,
) {
  claim every channel in channels.find(layout, limits, size) {
    every group in groups(layout, limits, size, pairing) {
      every other in group {
        other == channel.source
          or not group.has(channel.source)
          or cap.distance(other, channel.detector, size) > limits.longest * 10
      }
    }
  }
}

// A plan's groups are always called safe on the cap that they were worked out for.
pub proof fn safe_at_own_size(layout: Layout, limits: Limits, size: CapSize, pairing: Pairing) {
  claim safe_sizes(groups(layout, limits, size, pairing), layout, limits).has(size)
}

// The groups of a study's smallest cap are safe on every larger one.
pub proof fn safe_on_larger_caps(
  layout: Layout,
  limits: Limits,
  smallest: CapSize,
  pairing: Pairing,
) {
  claim every size: CapSize {
    size < smallest or are_safe(groups(layout, limits, smallest, pairing), layout, limits, size)
  }

  cap.never_shorter_than_on(smallest)
}
