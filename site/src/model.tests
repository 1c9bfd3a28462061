// A slow, plain version of the rules, for tests to compare with. It knows holders by their names,
// takes their positions from reference/holders.txt, and calls none of the page's geometry.

// In degrees, down from the top of the head and around from the nose toward the right ear.
pub data Site { name: Text, down: F64, around: F64 }

const reference: Str = embed "reference/holders.txt"

pub const sites: List<Site> = reference.lines().map(line => read_site(line))

fn read_site(line: Str) -> Site {
  words = line.split(' ').list()
  [down, around] = words.filter_map(word => word.to_float()) else panic("a line has two angles")
  Site { name: words[0], down, around }
}

// The degrees of arc between two sites, by Vincenty's formula for a sphere.
pub fn arc(a: Site, b: Site) -> F64 {
  (from, to, turn) = (a.down.to_radians(), b.down.to_radians(), (a.around - b.around).to_radians())
  aside = to.sin() * turn.sin()
  along = from.sin() * to.cos() - from.cos() * to.sin() * turn.cos()
  aside.hypot(along).atan2(from.cos() * to.cos() + from.sin() * to.sin() * turn.cos()).to_degrees()
}

// In tenths of a millimeter, on a head that's `size` centimeters around. A tie rounds up.
pub fn length(a: Site, b: Site, size: Int) -> Int {
  (arc(a, b) / 360.0 * F64(size) * 100.0 + 0.500001).floor().to_int() else panic("it's finite")
}

// Whether a spot is in the circle that has two sensors at opposite ends, or on its rim. This is the
// sphere's form of Thales' theorem, and needs no center.
pub fn senses(source: Site, detector: Site, spot: Site) -> Bool {
  cosine(source, spot) + cosine(spot, detector) >= 1.0 + cosine(source, detector) - 1e-9
}

fn cosine(a: Site, b: Site) -> F64 { arc(a, b).to_radians().cos() }
