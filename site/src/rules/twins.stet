// Twins are two sources in opposite holders, such as C3 and C4.
import ./holders { Holder }

// Whether the flashing groups put twins together, or take no notice of them.
pub type Pairing = ignored | together

pub fn Pairing.of(is_together: Bool) -> Pairing {
  if is_together { :together } else { :ignored }
}

// A file has it as true or false. A plain Bool would take a null as false, where this refuses it.
pub Pairing is StandIn {
  fn stand_in(self) -> Bool { self == :together }
  fn from_stand_in(take is_together: Bool) -> Pairing? { Pairing.of(is_together) }
}

// A holder on the midline has no opposite but itself, so a source there has no twin.
pub fn are_opposite(a: Holder, b: Holder) -> Bool { a != b and holders.opposite(a) == b }
