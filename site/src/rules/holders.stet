// The cap's holders, at positions of the international 10-5 system. As in the usual spherical
// model, the ring through Fpz, T7, Oz and T8 is the equator, which is where a head's size is
// measured.
import ./sphere { Vector, place }

pub const count = 128

pub type Holder = Int where 0 <= it < count

data Site { name: Text, position: Vector }

// A row runs across the head. It crosses the midline `forward` degrees in front of the top, and
// meets the equator `around` degrees from the nose. Its holders are counted in eighths of the way
// from the midline to the equator.
data Row { name: Text, forward: F64, around: F64, eighths: List<Int> }

const every_quarter: List<Int> = [0, 2, 4, 6, 8]
const in_between: List<Int> = [1, 3, 5, 7]

const rows: List<Row> = [
  Row { name: "AFp", forward: 78.75, around: 27.0, eighths: [3] },
  Row { name: "AF", forward: 67.5, around: 36.0, eighths: [0, 4, 8] },
  Row { name: "AFF", forward: 56.25, around: 45.0, eighths: [1, 3, 5] },
  Row { name: "F", forward: 45.0, around: 54.0, eighths: every_quarter },
  Row { name: "FFC", forward: 33.75, around: 63.0, eighths: in_between },
  Row { name: "FC", forward: 22.5, around: 72.0, eighths: every_quarter },
  Row { name: "FCC", forward: 11.25, around: 81.0, eighths: in_between },
  Row { name: "C", forward: 0.0, around: 90.0, eighths: every_quarter },
  Row { name: "CCP", forward: -11.25, around: 99.0, eighths: in_between },
  Row { name: "CP", forward: -22.5, around: 108.0, eighths: every_quarter },
  Row { name: "CPP", forward: -33.75, around: 117.0, eighths: in_between },
  Row { name: "P", forward: -45.0, around: 126.0, eighths: every_quarter },
  Row { name: "PPO", forward: -56.25, around: 135.0, eighths: [1, 3, 5] },
  Row { name: "PO", forward: -67.5, around: 144.0, eighths: [0, 4, 8] },
  Row { name: "POO", forward: -78.75, around: 153.0, eighths: [3] },
]

// A row is the circle through its two ends and its middle, and is divided evenly.
fn Row.position(self, eighth: Int) -> Vector {
  (middle, end) = (place(@forward, 0.0), place(90.0, @around))
  upward = (middle - Vector { y: end.y }).unit()
  radius = middle.dot(upward)
  turn = end.x.atan2(end.dot(upward)) * F64(eighth) / 8.0
  middle + upward * (radius * (turn.cos() - 1.0)) + Vector { x: radius * turn.sin() }
}

// Odd numbers are on the left and even ones on the right. An "h" marks a half step, and the central
// rows take a T for their C where they reach the temple.
fn Row.name_at(self, eighth: Int) -> Text {
  if eighth == 0 { return "{@name}z" }
  steps = eighth.abs()
  letters = if steps >= 7 { @name.replace("C", "T") } else { @name }
  number = steps.ceil_div(2) * 2 - (if eighth < 0 { 1 } else { 0 })
  "{letters}{number}{if steps % 2 == 1 { "h" } else { "" }}"
}

fn Row.sites(self) -> List<Site> {
  left = @eighths.filter(eighth => eighth > 0).map(eighth => -eighth).reversed()
  (left + @eighths).map(eighth => Site { name: @name_at(eighth), position: @position(eighth) })
}

// Holders on one level, from left to right. Each has a name and its degrees from the nose.
fn ring(down: F64, names: Str, degrees: [F64]) -> List<Site> {
  words = names.split(' ').list()
  List.filled_by(words.size, i => Site { name: words[i], position: place(down, degrees[i]) })
}

const sites: List<Site> = ring(90.0, "Fp1 Fpz Fp2", [-18.0, 0.0, 18.0])
  + rows.flat_map(row => row.sites())
  + ring(90.0, "O1 Oz O2", [-162.0, 180.0, 162.0])
  + ring(101.25, "FFT9h FTT9h FTT10h FFT10h", [-63.0, -81.0, 81.0, 63.0])
  + ring(101.25, "TPP9h PPO9h POO9h OI1h", [-117.0, -135.0, -153.0, -171.0])
  + ring(101.25, "OI2h POO10h PPO10h TPP10h", [171.0, 153.0, 135.0, 117.0])
  + ring(112.5, "P9 PO9 I1 Iz I2 PO10 P10", [-126.0, -144.0, -162.0, 180.0, 162.0, 144.0, 126.0])

// The holders in reading order: from the forehead to the back, and each row from left to right.
// Those below the equator come last.
pub const all: List<Holder> = List.filled_by(count, index => Holder(index))

pub fn name(holder: Holder) -> Str { sites[holder].name }
pub fn position(holder: Holder) -> Vector { sites[holder].position }

// Whether a holder lies between the positions of the coarser 10-10 system.
pub fn is_half_step(holder: Holder) -> Bool { name(holder).ends_with("h") }

pub fn named(wanted: Str) -> Holder? {
  claim every holder: Holder { (result == holder) == (name(holder) == wanted) }

  proof names_are_distinct()
  all.first_where(holder => name(holder) == wanted)
}

pub fn nearest(to: Vector) -> Holder {
  all.max_by(holder => position(holder).dot(to)) else panic("the cap has holders")
}

const opposites: List<Holder> =
  sites.map(site => nearest(Vector { ..site.position, x: -site.position.x }))

// The holder at the same place on the other side of the head. One on the midline is its own.
pub fn opposite(holder: Holder) -> Holder { opposites[holder] }

// These two are for names that are written in the source, such as those of an example.
pub fn called(word: Str) -> Holder { named(word) else panic("no holder has this name") }

pub fn listed(names: Str) -> List<Holder> {
  names.split(' ').list().filter(word => not word.is_empty()).map(word => called(word))
}

// A proof can't work through the table of sites, so the build does, and these lemmas pass it on.
const has_distinct_names: Bool = all.all(a => all.all(b => a == b or name(a) != name(b)))
const has_paired_sides: Bool = all.all(holder => opposite(opposite(holder)) == holder)

pub proof fn all_are_in_order() {
  claim all.size == count and every holder: Holder { all[holder] == holder }
}

pub proof fn names_are_distinct() {
  claim every a: Holder {
    every b: Holder { a == b or name(a) != name(b) }
  }

  prove has_distinct_names

  all_are_in_order()
}

pub proof fn sides_are_paired() {
  claim every holder: Holder { opposite(opposite(holder)) == holder }

  prove has_paired_sides
}
