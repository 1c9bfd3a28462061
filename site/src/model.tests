// A slow, plain version of the rules, for tests to compare with. It takes the holders' names and
// positions from reference/holders.txt, and calls none of the page's geometry.
import ./rules/plan { Plan }
import ./rules/sphere { Vector }

// In degrees, down from the top of the head and around from the nose toward the right ear.
pub data Site { name: Text, down: F64, around: F64 }

const reference: Str = embed "reference/holders.txt"

pub const sites: List<Site> = reference.lines().map(line => read_site(line))

fn read_site(line: Str) -> Site {
  words = line.split(' ').list()
  [down, around] = words.filter_map(word => word.to_float()) else panic("a line has two angles")
  Site { name: words[0], down, around }
}

// The degrees of arc between two sites, by Vincenty's formula for a sphere.
pub fn arc(a: Site, b: Site) -> F64 {
  (from, to, turn) = (a.down.to_radians(), b.down.to_radians(), (a.around - b.around).to_radians())
  aside = to.sin() * turn.sin()
  along = from.sin() * to.cos() - from.cos() * to.sin() * turn.cos()
  aside.hypot(along).atan2(from.cos() * to.cos() + from.sin() * to.sin() * turn.cos()).to_degrees()
}

// In tenths of a millimeter, on a head that's `size` centimeters around. A tie rounds up.
pub fn length(a: Site, b: Site, size: Int) -> Int {
  (arc(a, b) / 360.0 * F64(size) * 100.0 + 0.500001).floor().to_int() else panic("it's finite")
}

// Whether a spot is in the circle that has two sensors at opposite ends, or on its rim. This is the
// sphere's form of Thales' theorem, and needs no center.
pub fn senses(source: Site, detector: Site, spot: Site) -> Bool {
  cosine(source, spot) + cosine(spot, detector) >= 1.0 + cosine(source, detector) - 1e-9
}

fn cosine(a: Site, b: Site) -> F64 { arc(a, b).to_radians().cos() }

pub fn site_at(spot: Vector) -> Site {
  Site { name: "", down: spot.z.acos().to_degrees(), around: spot.x.atan2(spot.y).to_degrees() }
}

pub data Sensor { label: Text, site: Site }
pub data Link { source: Sensor, detector: Sensor, length: Int }

pub fn Link.label(self) -> Text { "{@source.label}–{@detector.label}" }
pub fn Link.millimeters(self) -> Text { (F64(@length) / 10.0).to_fixed(1) }
pub fn Link.senses(self, spot: Site) -> Bool { senses(@source.site, @detector.site, spot) }

// A plan on a cap of one size. Its limits are in tenths of a millimeter.
pub data Cap {
  size: Int,
  sources: List<Sensor> = [],
  detectors: List<Sensor> = [],
  shortest: Int,
  longest: Int,
  reach: Int,
}

pub fn Cap.of(plan: Plan, size: Int) -> Cap {
  limits = plan.limits
  var cap = Cap {
    size,
    shortest: limits.shortest * 10,
    longest: limits.longest * 10,
    reach: limits.reach * 10,
  }

  for sensor in plan.layout.sensors {
    site = sites[sensor.holder]
    match sensor.kind {
      :source => cap.sources.push(Sensor { label: "S{cap.sources.size + 1}", site })
      :detector => cap.detectors.push(Sensor { label: "D{cap.detectors.size + 1}", site })
    }
  }

  cap
}

pub fn Cap.links(self) -> List<Link> {
  @sources.flat_map(source => @detectors.map(detector => Link {
    source,
    detector,
    length: length(source.site, detector.site, @size),
  }))
}

pub fn Cap.is_usable(self, link: Link) -> Bool { @shortest <= link.length <= @longest }
pub fn Cap.channels(self) -> List<Link> { @links().filter(link => @is_usable(link)) }
pub fn Cap.too_close(self) -> List<Link> { @links().filter(link => link.length < @shortest) }

// It's empty if the pair isn't usable.
pub fn Cap.usable_length(self, link: Link) -> Text {
  if @is_usable(link) { link.millimeters() } else { "" }
}

pub fn Cap.idle(self) -> List<Sensor> {
  busy = @channels().flat_map(link => [link.source.label, link.detector.label])
  (@sources + @detectors).filter(sensor => not busy.has(sensor.label))
}

// The share of some spots that the channels sense, as the page writes it.
pub fn Cap.covered(self, spots: [Vector]) -> Text {
  if spots.is_empty() { return "–" }
  channels = @channels()
  sensed = spots.count(spot => channels.any(link => link.senses(site_at(spot))))
  "{sensed * 100 / spots.size}%"
}

// The most sources that reach one detector.
pub fn Cap.largest_crowd(self) -> Int {
  lit = @links().filter(link => link.length <= @reach)
  @detectors.map(detector => lit.count(link => link.detector == detector)).max() else 0
}

// Whether no detector is reached by two sources that have the same turn. `turns` may stop short of
// the last source.
pub fn Cap.is_safe(self, turns: [Int]) -> Bool {
  for detector in @detectors {
    var taken = List<Int>()
    for i, turn in turns {
      if length(@sources[i].site, detector.site, @size) > @reach { continue }
      if taken.has(turn) { return false }
      taken.push(turn)
    }
  }

  true
}

// Two sources at the same place on either side of the head, by their places in `sources`.
pub data Twins { first: Int, second: Int }

pub fn Cap.twins(self) -> List<Twins> {
  var found = List<Twins>()
  for first, a in @sources {
    reflected = Site { ..a.site, around: -a.site.around }
    for second, b in @sources {
      if first < second and arc(reflected, b.site) < 0.01 { found.push(Twins { first, second }) }
    }
  }

  found
}

// Twins that reach one detector are left out.
pub fn Cap.free_twins(self) -> List<Twins> {
  @twins().filter(
    pair => not @detectors.any(
      detector => [pair.first, pair.second].all(
        i => length(@sources[i].site, detector.site, @size) <= @reach
      )
    )
  )
}

pub fn Twins.are_apart(self, turns: [Int]) -> Bool {
  @second < turns.size and turns[@first] != turns[@second]
}

// Whether the sources can flash in this many groups with the `joined` together, by trying every
// way.
pub fn Cap.can_flash_in(self, groups: Int, turns: [Int] = [], joined: [Twins] = []) -> Bool {
  if not @is_safe(turns) or joined.any(pair => pair.are_apart(turns)) { return false }
  if turns.size == @sources.size { return true }

  // The groups that are still empty are all alike, so only the first is tried.
  for turn in 1..=min(groups, (turns.max() else 0) + 1) {
    if @can_flash_in(groups, turns: turns + [turn], joined: joined) { return true }
  }

  false
}

// A plan on each cap of its study, from the smallest.
pub data Montage { caps: List<Cap>, chosen: Cap }

pub fn Montage.of(plan: Plan) -> Montage {
  study = plan.study else panic("the plan has a study")
  var caps = List<Cap>()
  for size in study.smallest..=study.largest by 2 { caps.push(Cap.of(plan, size)) }
  Montage { caps, chosen: Cap.of(plan, plan.size) }
}

// The same pair, with its length on this cap.
pub fn Cap.fitted(self, link: Link) -> Link {
  Link { ..link, length: length(link.source.site, link.detector.site, @size) }
}

pub fn Montage.caps_using(self, link: Link) -> Int {
  @caps.count(sized => sized.is_usable(sized.fitted(link)))
}

// Each has its length on the chosen cap.
pub fn Montage.channels(self) -> List<Link> {
  @chosen.links().filter(link => @caps_using(link) > 0)
}

pub fn Montage.on_every_cap(self) -> Int {
  @channels().count(link => @caps_using(link) == @caps.size)
}

// It's none for a channel that's usable on the chosen cap.
pub fn Montage.fault(self, link: Link) -> Text? {
  if link.length < @chosen.shortest { return "too close" }
  if link.length > @chosen.longest { return "too long" }
  none
}

// How many of some spots are missed by at least one cap.
pub fn Montage.gaps(self, spots: [Vector]) -> Int {
  usable = @caps.map(sized => sized.channels())
  spots
    .map(spot => site_at(spot))
    .count(site => usable.any(links => not links.any(link => link.senses(site))))
}

pub fn Montage.covered(self, spots: [Vector]) -> Text {
  if spots.is_empty() { "–" } else { "{(spots.size - @gaps(spots)) * 100 / spots.size}%" }
}
