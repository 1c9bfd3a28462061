// Plans for tests to try. Sensors that are scattered over the whole cap seldom meet, so these crowd
// around one holder, as a real layout does.
import random
import ./drawing/camera { Seen }
import ./drawing/shapes
import ./model
import ./rules/cap { CapSize }
import ./rules/holders
import ./rules/layout { Layout, Sensor }
import ./rules/limits { ChannelMm, Limits, ReachMm }
import ./rules/plan { Kit, Plan, Sockets }
import ./rules/regions { Outline }
import ./rules/scalp { Point }
import ./rules/sphere { Vector }
import ./rules/study { Study }

// It has up to 14 sensors and two regions, and any limits that the sliders allow.
pub fn plan_from(seed: Int, size: CapSize) -> Plan {
  var rng = random.stream(seed, size)
  shortest = ChannelMm(rng.between(10, 40))
  longest = ChannelMm(rng.between(shortest, 60))
  limits = Limits { shortest, longest, reach: ReachMm(rng.between(longest, 100)) }
  kit = Kit { sources: Sockets(rng.between(3, 12)), detectors: Sockets(rng.between(3, 12)) }
  var plan = Plan { size, limits, kit, layout: Layout() }

  middle = model.sites[rng.below(holders.count)]
  near = holders.all.sorted_by(holder => model.length(middle, model.sites[holder], 56))
  for holder in rng.sample(near[..rng.between(14, 50)], rng.between(4, 14)) {
    sensor = Sensor { kind: if rng.chance(0.5) { :source } else { :detector }, holder }
    plan.layout.place(sensor) catch _ { panic("a sample has no holder twice") }
  }

  for _ in 0..rng.below(3) {
    corners = rng.sample(near[..20], 3).map(holder => holders.position(holder))
    if Outline.around(corners) is some(outline) { plan.add_region(outline) }
  }

  plan
}

// The chosen size is anywhere in the study.
pub fn study_from(seed: Int, study: Study) -> Plan {
  size = CapSize(random.new(seed).between(study.smallest / 2, study.largest / 2) * 2)
  plan_from(seed, size).with_study(study)
}

// A page is slow to open, so its tests try just these, which go from the narrowest to the widest.
pub fn some_studies() -> List<Plan> {
  ends = [(44, 46), (58, 60), (48, 54), (52, 60), (44, 56), (46, 60), (44, 60), (44, 60)]
  List.filled_by(ends.size, i => study_from(i, Study {
    smallest: CapSize(ends[i].0),
    largest: CapSize(ends[i].1),
  }))
}

// Twins flash together in it. It's mirrored, and then loses some sensors and has others exchanged,
// so that its two sides differ.
pub fn twins_from(seed: Int, size: CapSize) -> Plan {
  var rng = random.new(seed), plan = Plan { ..plan_from(seed, size), twins: :together }
  plan.layout.mirror()
  for sensor in copy plan.layout.sensors {
    if rng.chance(0.15) { plan.layout.remove(sensor.holder) }
    if rng.chance(0.1) { plan.layout.exchange(sensor.holder) }
  }

  plan
}

// Every holder is filled, with 64 sensors of each kind, at the limits that make the most channels.
pub fn full_cap(seed: Int) -> Plan {
  var rng = random.new(seed), shuffled = holders.all
  rng.shuffle(edit shuffled)
  var plan = Plan { size: 44, limits: Limits { shortest: 10, longest: 60 }, layout: Layout() }
  for i, holder in shuffled {
    sensor = Sensor { kind: if i % 2 == 0 { :source } else { :detector }, holder }
    plan.layout.place(sensor) catch _ { panic("a sample has no holder twice") }
  }

  plan
}

pub fn drawn(path: [Vector]) -> Outline { Outline.around(path) else panic("it has an inside") }

pub fn whole_cap() -> Outline { drawn(scalp.hem()) }

// A path that keeps this many degrees down from the top of the head, and goes around it this often.
pub fn circle(down: F64, points: Int = 60, turns: F64 = 1.0) -> List<Vector> {
  List.filled_by(points, i => sphere.place(down, F64(i) * 360.0 * turns / F64(points)))
}

// An uneven loop around a holder, of the size that someone might draw around one area of the brain.
pub fn blob_from(seed: Int) -> Outline {
  var rng = random.new(seed)
  middle = holders.position(holders.all[rng.below(holders.count)])
  radius = F64(rng.between(14, 22)).to_radians()
  path = List.filled_by(9, i => shapes.circle(middle, radius * (0.7 + 0.6 * rng.float()))[i * 4])
  drawn(path)
}

// A stroke of a few long sides, in the picture's units. It starts on the head, and may cross itself
// or stray onto the face and the background.
pub fn stroke_from(seed: Int) -> List<Point> {
  var rng = random.new(seed)
  var stroke = List<Point>()
  for i in 0..rng.between(3, 7) {
    spread = if i == 0 { 190 } else { 390 }
    stroke.push(Point {
      x: F64(rng.between(-spread, spread)),
      y: F64(rng.between(-spread, spread)),
    })
  }

  stroke
}

// Whether a place is in sight, and a stroke goes around it on the screen. It's none if the place is
// too near the stroke or the head's rim to tell.
pub fn is_lassoed(seen: Seen, stroke: [Point]) -> Bool? {
  if seen.depth.abs() < 0.3 { return none }
  if seen.depth < 0.0 { return false }
  var swept = 0.0
  for i, corner in stroke {
    (from, to) = (corner - seen.at, stroke[(i + 1) % stroke.size] - seen.at)
    if from.length() + to.length() < (to - from).length().hypot(16.0) { return none }
    if min(from.length(), to.length()) < 16.0 { return none }
    swept += (from.x * to.y - from.y * to.x).atan2(from.x * to.x + from.y * to.y)
  }

  swept.abs() > 3.0
}
