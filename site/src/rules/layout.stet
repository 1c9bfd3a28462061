// Which holders have sensors in them.
import json { Json }
import ./holders { Holder }

pub table Kind | letter: Str | plural: Str {
  source       | "S"         | "Sources"
  detector     | "D"         | "Detectors"
}

pub fn Kind.other(self) -> Kind {
  if self == :source { :detector } else { :source }
}

pub data Sensor { kind: Kind, holder: Holder }

pub data Occupied { holder: Holder }

// The sensors, in the order that numbers them. Only this file can change the list, and every
// function in it has to keep the claim true.
pub type Layout { pub readonly sensors: List<Sensor> }
  // Each holder takes at most one sensor.
  claim every later in 0..@sensors.size {
    every earlier in 0..later { @sensors[earlier].holder != @sensors[later].holder }
  }

pub fn Layout.new() -> Layout { Layout { sensors: [] } }

pub fn Layout.is_free(self, holder: Holder) -> Bool {
  @sensors.all(sensor => sensor.holder != holder)
}

pub fn Layout.kind_at(self, holder: Holder) -> Kind? {
  claim every kind: Kind { (result == kind) == @sensors.has(Sensor { kind, holder }) }

  @sensors.first_where(sensor => sensor.holder == holder)?.kind
}

// The holders of the sources or of the detectors, in the order of their numbers.
pub fn Layout.holders_of(self, kind: Kind) -> List<Holder> {
  claim every holder: Holder { result.has(holder) == @sensors.has(Sensor { kind, holder }) }
  claim result.size == @sensors.count(sensor => sensor.kind == kind)
  claim every later in 0..result.size {
    every earlier in 0..later { result[earlier] != result[later] }
  }

  @sensors.filter(sensor => sensor.kind == kind).map(sensor => sensor.holder)
}

// Sources and detectors are each numbered from 1, with no gaps, as an instrument's sockets are.
pub fn Layout.number_at(self, holder: Holder) -> Int? {
  claim (result is none) == @is_free(holder)
  claim every i, sensor in @sensors {
    if sensor.holder == holder {
      result == @sensors[..i].count(earlier => earlier.kind == sensor.kind) + 1
    }
  }

  kind = try @kind_at(holder)
  prove every i, sensor in @sensors {
    if sensor.holder == holder {
      @holders_of(kind).get(@sensors[..i].count(earlier => earlier.kind == kind)) == holder
    }
  } by {
    place_among_its_kind(@sensors, i, kind)
  }

  (try @holders_of(kind).find(holder)) + 1
}

proof fn place_among_its_kind(sensors: [Sensor], i: Int, kind: Kind) {
  require 0 <= i < sensors.size, sensors[i].kind == kind

  claim sensors
      .filter(sensor => sensor.kind == kind)
      .get(sensors[..i].count(earlier => earlier.kind == kind))
    == sensors[i]
}

// A label such as "S3". It's empty for a holder that has no sensor.
pub fn Layout.label_at(self, holder: Holder) -> Text {
  claim every i, sensor in @sensors {
    if sensor.holder == holder {
      number = @sensors[..i].count(earlier => earlier.kind == sensor.kind) + 1
      result == if sensor.kind == :source { "S{number}" } else { "D{number}" }
    }
  }

  match (@kind_at(holder), @number_at(holder)) {
    (some(kind), some(number)) => "{kind.letter}{number}"
    else => ""
  }
}

pub fn Layout.place(edit self, sensor: Sensor) {
  claim succeeds == (old self).is_free(sensor.holder)
  claim @sensors == if succeeds { old @sensors + [sensor] } else { old @sensors }

  if not @is_free(sensor.holder) { fail Occupied { holder: sensor.holder } }
  @sensors.push(sensor)
}

pub fn Layout.remove(edit self, holder: Holder) {
  claim @is_free(holder)
  claim every sensor in old @sensors { sensor.holder == holder or @sensors.has(sensor) }
  claim every sensor in @sensors { (old @sensors).has(sensor) }

  // The others stay in their order, which is what numbers them.
  claim @sensors == (old @sensors).filter(sensor => sensor.holder != holder)

  index = @sensors.find_where(sensor => sensor.holder == holder) else return
  @sensors.remove(index)
}

// The sensor keeps its number. It never displaces another.
pub fn Layout.move(edit self, from: Holder, to: Holder) {
  claim succeeds == (from == to or (old self).is_free(to))
  claim @sensors.size == old @sensors.size
  claim every i, sensor in old @sensors {
    @sensors[i]
      == if succeeds and sensor.holder == from { Sensor { ..sensor, holder: to } } else { sensor }
  }

  if from != to and not @is_free(to) { fail Occupied { holder: to } }
  index = @sensors.find_where(sensor => sensor.holder == from) else return
  @sensors[index].holder = to
}

// Puts a sensor of the other kind in this one's place. It takes the next number of its kind.
pub fn Layout.exchange(edit self, holder: Holder) {
  claim if (old self).is_free(holder) { @sensors == old @sensors }
  claim every sensor in old @sensors {
    if sensor.holder == holder {
      @sensors
        == (old @sensors).filter(other => other.holder != holder)
          + [Sensor { kind: if sensor.kind == :source { :detector } else { :source }, holder }]
    }
  }

  kind = @kind_at(holder) else return
  @remove(holder)
  @sensors.push(Sensor { kind: kind.other(), holder })
}

spec fn mirror_image(sensor: Sensor) -> Sensor {
  Sensor { kind: sensor.kind, holder: holders.opposite(sensor.holder) }
}

// Copies each sensor to the other side of the head, wherever that holder is free.
pub fn Layout.mirror(edit self) {
  // The sensors that were there keep their holders and their numbers.
  claim @sensors.starts_with(old @sensors)

  // Each one gets its mirror image if there's room, and nothing else is added.
  claim every sensor in old @sensors {
    if (old self).is_free(mirror_image(sensor).holder) { @sensors.has(mirror_image(sensor)) }
  }

  claim every added in @sensors[(old @sensors).size..] {
    any sensor in old @sensors { added == mirror_image(sensor) }
  }

  proof holders.sides_are_paired()
  for sensor in copy @sensors {
    image = Sensor { ..sensor, holder: holders.opposite(sensor.holder) }
    if @is_free(image.holder) { @sensors.push(image) }
  }
}

// Numbers the sensors in the holders' reading order.
pub fn Layout.renumber(edit self) {
  claim is_permutation(@sensors, old @sensors)
  claim every later in 0..@sensors.size {
    every earlier in 0..later { @sensors[earlier].holder < @sensors[later].holder }
  }

  @sensors.sort_by(sensor => sensor.holder)
}

// Builds a layout from holders' names, as in `Layout.of("C3 C4", "C1 C2")`.
pub fn Layout.of(sources: Str, detectors: Str) -> Layout {
  var layout = Layout()
  sensors = holders.listed(sources).map(holder => Sensor { kind: :source, holder })
    + holders.listed(detectors).map(holder => Sensor { kind: :detector, holder })

  for sensor in sensors {
    layout.place(sensor) catch _ { panic("a holder is named twice") }
  }

  layout
}

// A saved sensor names its holder, so that the file can be read by a person.
pub data SavedSensor is Json { kind: Kind, holder: Text }

// Loading places the sensors one at a time, so it rejects a file that has two in one holder.
pub Layout is StandIn {
  fn stand_in(self) -> List<SavedSensor> {
    @sensors.map(sensor => SavedSensor { kind: sensor.kind, holder: holders.name(sensor.holder) })
  }

  fn from_stand_in(take saved: List<SavedSensor>) -> Layout? {
    // What's loaded has the file's sensors, in its order.
    claim if result is some(loaded) {
      loaded.sensors.size == saved.size and every i, sensor in loaded.sensors {
        sensor.kind == saved[i].kind and holders.name(sensor.holder) == saved[i].holder
      }
    }

    // A file is only refused if it names a holder that the cap doesn't have, or names one twice.
    claim (result is none) == any i, sensor in saved {
      (every holder: Holder { holders.name(holder) != sensor.holder })
        or any earlier in 0..i { saved[earlier].holder == sensor.holder }
    }

    var layout = Layout()
    for sensor in saved {
      holder = try holders.named(sensor.holder)
      layout.place(Sensor { kind: sensor.kind, holder }) catch _ { return none }
    }

    layout
  }
}

// A layout that's saved is loaded again with the same sensors, in the same holders and order.
pub proof fn loads_as_saved(layout: Layout) {
  claim Layout.from_stand_in(layout.stand_in()) is some(loaded) and loaded.sensors == layout.sensors

  holders.names_are_distinct()
}
