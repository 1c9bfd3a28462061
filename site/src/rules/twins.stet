// Twins are two sources in opposite holders, such as C3 and C4.
import ./holders { Holder }
import ./layout { Layout, Sensor }

// Whether the flashing groups put twins together, or take no notice of them.
pub type Pairing = ignored | together

pub fn Pairing.of(is_together: Bool) -> Pairing {
  if is_together { :together } else { :ignored }
}

// A file has it as true or false. A plain Bool would take a null as false, where this refuses it.
pub Pairing is StandIn {
  fn stand_in(self) -> Bool { self == :together }
  fn from_stand_in(take is_together: Bool) -> Pairing? { Pairing.of(is_together) }
}

// `first` is the earlier of the two in the holders' order. A holder on the midline is its own
// opposite, so a source there has no twin.
pub data Twins { first: Holder, second: Holder }

pub fn find(layout: Layout) -> List<Twins> {
  // Any two sources in opposite holders are listed, once, and nothing else is.
  claim every pair: Twins {
    result.has(pair)
      == (pair.first < pair.second
        and holders.opposite(pair.first) == pair.second
        and layout.sensors.has(Sensor { kind: :source, holder: pair.first })
        and layout.sensors.has(Sensor { kind: :source, holder: pair.second }))
  }

  claim every later in 0..result.size {
    every earlier in 0..later { result[earlier] != result[later] }
  }

  sources = layout.holders_of(:source)
  sources
    .filter(source => source < holders.opposite(source) and sources.has(holders.opposite(source)))
    .map(source => Twins { first: source, second: holders.opposite(source) })
}

pub fn Twins.flash_together(self, groups: [List<Holder>]) -> Bool {
  groups.any(group => group.has(@first) and group.has(@second))
}

// As in "S1 and S2".
pub fn Twins.label(self, layout: Layout) -> Text {
  "{layout.label_at(@first)} and {layout.label_at(@second)}"
}
