import ../model
import ../samples { plan_from, study_from }
import ./channels { Pair }
import ./coverage
import ./examples { Example }
import ./layout { Kind, Layout, Sensor }
import ./limits { Limits }
import ./plan { Kit }
import ./regions { Corner, Outline, Preset }
import ./sphere { Vector }
import ./study { Study }

fn missed(spots: [Vector], plan: Plan) -> List<Vector> {
  caps = plan.sizes().map(size => channels.find(plan.layout, plan.limits, size))
  coverage.measure(spots, caps).gaps
}

// The share of one of a plan's regions that all its caps sense.
fn percent_covered(plan: Plan, region: Int = 0) -> Int {
  wanted = regions.spots_in([plan.regions[region].outline])
  (wanted.size - missed(wanted, plan).size) * 100 / wanted.size
}

fn close_pairs(plan: Plan) -> Int {
  plan.sizes().sum(size => channels.too_close(plan.layout, plan.limits, size).size)
}

test "any common region is all but filled from nothing, with no pair too close and no sensor idle" {
  var plan = Plan { size: each(cap.sizes), layout: Layout() }
  plan.add_region(each(Preset.all).outline())
  fill_gaps(edit plan)
  expect percent_covered(plan) >= 90
  expect channels.too_close(plan.layout, plan.limits, plan.size).is_empty()
  expect channels.idle(plan.layout, channels.find(plan.layout, plan.limits, plan.size)).is_empty()
}

test "the sensors that were there keep their holders and their numbers" {
  before = Example.finger_tapping.plan()
  var plan = copy before
  fill_gaps(edit plan)
  expect plan.layout.sensors[..16] == before.layout.sensors
  expect percent_covered(plan, region: 0) == 100 and percent_covered(plan, region: 1) == 100
  expect plan.layout.sensors.size <= 18
}

test "no more sensors are used than the instrument has" {
  var plan = Plan { kit: Kit { sources: each(1, 3), detectors: each(1, 2) }, layout: Layout() }
  plan.add_region(Preset.prefrontal.outline())
  fill_gaps(edit plan)
  expect plan.spare(:source) == 0 and plan.spare(:detector) == 0
}

test "nothing is added if there's no region, or no two holders are at a usable distance" {
  var plan = Plan { limits: Limits { shortest: 10, longest: 10 }, layout: Layout() }
  if each(true, false) { plan.add_region(Preset.visual.outline()) }
  fill_gaps(edit plan)
  expect plan.layout.sensors.is_empty()
}

test "where a gap is left, no one more sensor could close it without being too close to another" {
  var plan = Plan { size: 60, layout: Layout() }
  plan.add_region(Preset.parietal.outline())
  fill_gaps(edit plan)
  reached = percent_covered(plan)
  expect reached < 100
  for holder in holders.all.filter(holder => plan.layout.is_free(holder)) {
    for kind in Kind.all {
      var more = copy plan
      more.layout.place(Sensor { kind, holder })
      is_crowded = not channels.too_close(more.layout, more.limits, more.size).is_empty()
      expect is_crowded or percent_covered(more) == reached
    }
  }
}

test "a pair that the default limits allow is too close where the shortest channel is longer" {
  shortest = each(28, 30, 33, 36)
  var plan = Plan { limits: Limits { shortest, longest: 45 }, layout: Layout() }
  plan.add_region(each(Preset.prefrontal, Preset.left_motor, Preset.visual).outline())
  fill_gaps(edit plan)
  expect channels.all_pairs(plan.layout).size > 1
  expect channels.all_pairs(plan.layout).all(pair => pair.length(56) >= shortest * 10)
}

test "a layout that already has a close pair, and too many sources, still gets detectors" {
  var plan = Plan { kit: Kit { sources: 1 }, layout: Layout.of("C3 Cz Fpz", "AFp3h") }
  plan.add_region(Preset.left_motor.outline())
  fill_gaps(edit plan)
  expect plan.layout.holders_of(:source) == holders.listed("C3 Cz Fpz")
  expect plan.layout.holders_of(:detector).size > 1
  expect channels.too_close(plan.layout, plan.limits, 56).map(pair => pair.label(plan.layout))
    == ["S3–D1"]
}

// The claims would hold of a search that added nothing, or sensors that are of no use.
test "on any plan, it closes gaps if it adds anything, and stops only when no one sensor could close more" (
  size: cap.CapSize,
  limits: Limits,
  kit: Kit,
  layout: Layout,
  preset: Preset,
) {
  var plan = Plan { size, limits, kit, layout }
  plan.add_region(preset.outline())
  wanted = regions.spots_in([preset.outline()])
  before = coverage.measure(wanted, [channels.find(layout, limits, size)]).gaps
  fill_gaps(edit plan)
  left = coverage.measure(wanted, [channels.find(plan.layout, limits, size)]).gaps
  expect (left.size < before.size) == (plan.layout != layout)

  for kind in Kind.all.filter(kind => plan.spare(kind) > 0) {
    others = plan.layout.holders_of(kind.other())
    for holder in holders.all.filter(holder => plan.layout.is_free(holder)) {
      pairs = others.map(other => Pair.joining(Sensor { kind, holder }, other))
      if pairs.any(pair => pair.length(size) < limits.shortest * 10) { continue }
      usable = pairs.filter(pair => pair.length(size) <= limits.longest * 10)
      expect coverage.measure(left, [usable]).gaps.size == left.size
    }
  }
}

test "a sensor that a later choice has left in no channel is taken out again" {
  var plan = Plan { size: 58, layout: Layout.of("F2 F4 AFF2h", "FFC4h F8 Fp2 AF4 AFp4h") }
  corners = [Corner { x: 273, y: 686 }, Corner { x: 306, y: 345 }, Corner { x: 188, y: 454 }]
  plan.add_region(Outline { corners })
  plan.add_region(Preset.prefrontal.outline())
  fill_gaps(edit plan)
  idle = channels.idle(plan.layout, channels.find(plan.layout, plan.limits, plan.size))
  expect plan.layout.sensors[8..].all(added => not idle.has(added))
}

test "every sensor that's added is needed, so taking it out opens a gap" {
  set_time_limit(2m)
  plan = Plan { ..plan_from(each(0..4), each(cap.sizes)), limits: Limits {}, kit: Kit {} }
  var filled = copy plan
  filled.add_region(each(Preset.prefrontal, Preset.parietal).outline())
  fill_gaps(edit filled)
  wanted = regions.spots_in(filled.regions.map(region => region.outline))
  usable = channels.find(filled.layout, filled.limits, filled.size)
  left = coverage.measure(wanted, [usable]).gaps.size
  for added in filled.layout.sensors[plan.layout.sensors.size..] {
    without = usable.filter(channel => not channel.has(added.holder))
    expect coverage.measure(wanted, [without]).gaps.size > left
  }
}

test "a gap that only the smallest cap has is closed by a channel that the largest can't use" {
  // Fpz–Fp1 is too close at 48 cm, and Fp1–AFz is too long at 56 cm.
  var plan = Plan {
    study: Study { smallest: 48, largest: 56 },
    kit: Kit { sources: 2, detectors: 1 },
    layout: Layout.of("Fpz", "Fp1"),
  }

  plan.add_region(Outline.rounded_inside("Fp1 AFp3h Fpz"))
  wanted = regions.spots_in([plan.regions[0].outline])
  expect missed(wanted, plan).size == wanted.size
  fill_gaps(edit plan)
  expect plan.layout.holders_of(:source) == holders.listed("Fpz AFz")
  expect missed(wanted, plan).size < wanted.size
  expect channels.on_every_cap(plan.layout, plan.limits, plan.sizes()).is_empty()
}

test "in a study, it adds just what's needed, whichever size is chosen, until no one sensor would help" (
  seed: Int,
  study: Study,
) {
  set_time_limit(3m)
  before = study_from(seed, study)
  var plan = before.with_size(44), on_largest = before.with_size(60)
  fill_gaps(edit plan)
  fill_gaps(edit on_largest)
  expect on_largest == plan.with_size(60)
  expect close_pairs(plan) == close_pairs(before)

  wanted = regions.spots_in(plan.regions.map(region => region.outline))
  left = missed(wanted, plan)
  for added in plan.layout.sensors[before.layout.sensors.size..] {
    var fewer = copy plan
    fewer.layout.remove(added.holder)
    expect missed(wanted, fewer).size > left.size
  }

  if left.is_empty() { return }
  crowded = close_pairs(plan)
  for kind in Kind.all.filter(kind => plan.spare(kind) > 0) {
    for holder in holders.all.filter(holder => plan.layout.is_free(holder)) {
      var more = copy plan
      more.layout.place(Sensor { kind, holder })
      expect close_pairs(more) > crowded or missed(left, more).size == left.size
    }
  }
}

const lab_study = Study { smallest: 52, largest: 60 }

fn filled_anew(study: Study?, outlines: [Outline]) -> Plan {
  var plan = Plan.empty().with_study(study)
  for outline in outlines { plan.add_region(outline) }
  fill_gaps(edit plan)
  plan
}

test "Left inferior frontal is all but filled in a study, by itself or with its copy" {
  left = Preset.left_frontal.outline()
  outlines: List<Outline> = if each(false, true) { [left, left.mirrored()] } else { [left] }
  plan = filled_anew(lab_study, outlines)
  for i in 0..outlines.size { expect percent_covered(plan, region: i) >= 90 }
  expect close_pairs(plan) == 0

  var again = Plan { ..plan.with_size(each(52, 60)), layout: Layout() }
  fill_gaps(edit again)
  expect again.layout == plan.layout
}

test "each common region gets at least its known share, in a study and at 56 cm" {
  (preset, in_study, alone) = each(
    (Preset.prefrontal, 83, 100),
    (Preset.left_motor, 100, 100),
    (Preset.right_motor, 100, 100),
    (Preset.left_frontal, 90, 100),
    (Preset.left_temporal, 87, 100),
    (Preset.right_temporal, 87, 95),
    (Preset.parietal, 85, 100),
    (Preset.visual, 88, 100),
  )

  outline = preset.outline()
  expect percent_covered(filled_anew(lab_study, [outline])) >= in_study
  expect percent_covered(filled_anew(none, [outline])) >= alone
}

// A source and a detector that are usable on every cap, and which of some spots they sense.
data Way { source: Holder, detector: Holder, senses: List<Bool> }

fn model_length(a: Holder, b: Holder, size: CapSize) -> Int {
  model.length(model.sites[a], model.sites[b], size)
}

// Whether some of these ways, with no pair too close, miss at most this many of the open spots. It
// tries every choice. `is_close` is by source and then by detector.
fn can_miss_at_most(allowed: Int, open: [Size], ways: [Way], is_close: [List<Bool>]) -> Bool {
  if open.size <= allowed { return true }
  in_reach = open.filter(spot => ways.any(way => way.senses[spot]))
  spare = allowed - (open.size - in_reach.size)
  if spare < 0 { return false }

  hardest = in_reach.min_by(spot => ways.count(way => way.senses[spot])) else return true
  next = ways.first_where(way => way.senses[hardest]) else panic("it's in reach")
  beside = ways.filter(
    way => not is_close[way.source][next.detector] and not is_close[next.source][way.detector]
  )
  can_miss_at_most(spare, in_reach.filter(spot => not next.senses[spot]), beside, is_close)
    or can_miss_at_most(spare, in_reach, ways.filter(way => way != next), is_close)
}

test "on a drawn region, no layout at all covers 5% more than Fill the gaps does" {
  set_time_limit(3m)
  (study, seed) =
    (each(none, some(lab_study), some(Study { smallest: 48, largest: 56 })), each(0..12))
  outline = samples.blob_from(seed)
  plan = filled_anew(study, [outline])
  wanted = regions.spots_in([outline])
  sites = wanted.map(spot => model.site_at(spot))

  var ways = List<Way>()
  for source in holders.all {
    for detector in holders.all {
      if not plan.sizes().all(size => 250 <= model_length(source, detector, size) <= 400) {
        continue
      }

      senses = sites.map(site => model.senses(model.sites[source], model.sites[detector], site))
      if senses.has(true) { ways.push(Way { source, detector, senses }) }
    }
  }

  is_close =
    holders.all.map(a => holders.all.map(b => model_length(a, b, plan.smallest_size()) < 250))
  much_better = missed(wanted, plan).size - wanted.size.ceil_div(20)
  expect not can_miss_at_most(
    much_better,
    List.filled_by(wanted.size, i => Size(i)),
    ways,
    is_close,
  )
}
