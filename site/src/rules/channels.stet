// Which pairs of sensors make measuring channels.
import ./cap { CapSize }
import ./holders { Holder }
import ./layout { Kind, Layout, Sensor }
import ./limits { Limits }
import ./sphere { Vector }

pub data Pair { source: Holder, detector: Holder }

// A sensor with one of the other kind.
pub fn Pair.joining(sensor: Sensor, other: Holder) -> Pair {
  match sensor.kind {
    :source => Pair { source: sensor.holder, detector: other }
    :detector => Pair { source: other, detector: sensor.holder }
  }
}

pub fn Pair.length(self, size: CapSize) -> cap.Tenths { cap.distance(@source, @detector, size) }

// A place on the shortest way over the scalp, from the source at 0 to the detector at 1.
pub fn Pair.spot_at(self, part: F64) -> Vector {
  (holders.position(@source) * (1.0 - part) + holders.position(@detector) * part).unit()
}

pub fn Pair.is_usable(self, limits: Limits, size: CapSize) -> Bool {
  limits.fit(@length(size)) == :usable
}

pub fn Pair.is_channel(self, limits: Limits, sizes: [CapSize]) -> Bool {
  sizes.any(size => @is_usable(limits, size))
}

pub fn Pair.has(self, holder: Holder) -> Bool { @source == holder or @detector == holder }

pub fn Pair.holder_of(self, kind: Kind) -> Holder {
  if kind == :source { @source } else { @detector }
}

spec fn has_no_repeats(pairs: [Pair]) -> Bool {
  every later in 0..pairs.size {
    every earlier in 0..later { pairs[earlier] != pairs[later] }
  }
}

// Every source with every detector, in the order of the sources' numbers and then the detectors'.
pub fn all_pairs(layout: Layout) -> List<Pair> {
  claim every pair: Pair {
    result.has(pair)
      == (layout.sensors.has(Sensor { kind: :source, holder: pair.source })
        and layout.sensors.has(Sensor { kind: :detector, holder: pair.detector }))
  }

  claim has_no_repeats(result)

  var pairs = List<Pair>()
  for i, source in layout.sensors {
    if source.kind != :source { continue }
    for j, detector in layout.sensors {
      // Every pair so far was made from sensors earlier in the list, so the next one is new.
      invariant every pair in pairs {
        (any k in 0..i { layout.sensors[k].holder == pair.source })
          or (pair.source == source.holder
            and any k in 0..j { layout.sensors[k].holder == pair.detector })
      }

      if detector.kind != :detector { continue }
      pairs.push(Pair { source: source.holder, detector: detector.holder })
    }
  }

  pairs
}

// The channels of a cap of this size by itself.
pub fn find(layout: Layout, limits: Limits, size: CapSize) -> List<Pair> {
  // Every channel joins one source to one detector at the right distance, and every such pair is a
  // channel.
  claim every pair: Pair {
    result.has(pair)
      == (layout.sensors.has(Sensor { kind: :source, holder: pair.source })
        and layout.sensors.has(Sensor { kind: :detector, holder: pair.detector })
        and limits.shortest * 10
          <= cap.distance(pair.source, pair.detector, size)
          <= limits.longest * 10)
  }

  // Nothing is measured twice, and no holder is joined to itself.
  claim has_no_repeats(result)

  claim every channel in result { channel.source != channel.detector }

  all_pairs(layout).filter(pair => limits.fit(pair.length(size)) == :usable)
}

// The channels that these caps share. A channel's number is its place in this list, from 1.
pub fn numbered(layout: Layout, limits: Limits, sizes: [CapSize]) -> List<Pair> {
  // Every pair that's usable on any of the caps has exactly one number, and no other pair has one.
  claim every pair: Pair {
    result.has(pair) == any size in sizes { find(layout, limits, size).has(pair) }
  }

  claim has_no_repeats(result)

  // They're in the order of all the pairs, so a cap by itself has its own channels as they are.
  claim result == all_pairs(layout).filter(pair => result.has(pair))
  claim if sizes is [only] { result == find(layout, limits, only) }

  all_pairs(layout).filter(pair => pair.is_channel(limits, sizes))
}

pub fn on_every_cap(layout: Layout, limits: Limits, sizes: [CapSize]) -> List<Pair> {
  claim every pair: Pair {
    result.has(pair)
      == (not sizes.is_empty() and every size in sizes { find(layout, limits, size).has(pair) })
  }

  claim has_no_repeats(result)

  numbered(layout, limits, sizes).filter(pair => sizes.all(size => pair.is_usable(limits, size)))
}

// The pairs that are so close that the light hardly enters the brain, and may dazzle the detector.
pub fn too_close(layout: Layout, limits: Limits, size: CapSize) -> List<Pair> {
  claim every pair: Pair {
    result.has(pair)
      == (layout.sensors.has(Sensor { kind: :source, holder: pair.source })
        and layout.sensors.has(Sensor { kind: :detector, holder: pair.detector })
        and cap.distance(pair.source, pair.detector, size) < limits.shortest * 10)
  }

  claim has_no_repeats(result)

  all_pairs(layout).filter(pair => limits.fit(pair.length(size)) == :too_close)
}

// A pair that's too close on any cap of a study is among those of its smallest.
pub proof fn closest_on_smallest(layout: Layout, limits: Limits, smallest: CapSize, size: CapSize) {
  require smallest <= size
  claim every pair in too_close(layout, limits, size) {
    too_close(layout, limits, smallest).has(pair)
  }

  // It's no longer on the smallest cap than on this one.
  cap.never_shorter_than_on(smallest)
}

// The sensors that take part in no channel.
pub fn idle(layout: Layout, channels: [Pair]) -> List<Sensor> {
  claim every sensor: Sensor {
    result.has(sensor)
      == (layout.sensors.has(sensor) and every channel in channels {
        channel.source != sensor.holder and channel.detector != sensor.holder
      })
  }

  layout.sensors.filter(sensor => not channels.any(channel => channel.has(sensor.holder)))
}

// A sensor, and the caps on which it has no usable channel.
pub data Idle { sensor: Sensor, sizes: List<CapSize> }

pub fn idle_on_any(layout: Layout, limits: Limits, sizes: [CapSize]) -> List<Idle> {
  // Each sensor that's idle on some cap is listed once, with just those caps.
  claim result.map(found => found.sensor) == layout.sensors.filter(sensor => any size in sizes {
    idle(layout, find(layout, limits, size)).has(sensor)
  })

  claim every found in result {
    every size: CapSize {
      found.sizes.has(size)
        == (sizes.has(size) and idle(layout, find(layout, limits, size)).has(found.sensor))
    }
  }

  on_each = sizes.map(size => (size, idle(layout, find(layout, limits, size))))
  layout.sensors
    .filter(sensor => on_each.any(it => it.1.has(sensor)))
    .map(sensor => Idle { sensor, sizes: on_each.filter(it => it.1.has(sensor)).map(it => it.0) })
}

// The pairs that a sensor's light would pass through on the chosen cap, and those that are channels
// on any of `sizes`, from the shortest. It needn't be in the layout yet, so this can show what
// placing it would do.
pub fn nearby_pairs(
  sensor: Sensor,
  layout: Layout,
  limits: Limits,
  chosen: CapSize,
  sizes: [CapSize],
) -> List<Pair> {
  layout.holders_of(sensor.kind.other())
    .map(other => Pair.joining(sensor, other))
    .filter(pair => pair.length(chosen) <= limits.reach * 10 or pair.is_channel(limits, sizes))
    .sorted_by(pair => pair.length(chosen))
}

// The cap sizes at which a pair is usable, from the smallest.
pub fn usable_sizes(pair: Pair, limits: Limits) -> List<CapSize> {
  claim every size: CapSize {
    result.has(size)
      == (limits.shortest * 10
        <= cap.distance(pair.source, pair.detector, size)
        <= limits.longest * 10)
  }

  cap.sizes.filter(size => limits.fit(pair.length(size)) == :usable)
}

// A label such as "S1–D3".
pub fn Pair.label(self, layout: Layout) -> Text {
  "{layout.label_at(@source)}–{layout.label_at(@detector)}"
}
