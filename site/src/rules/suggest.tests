import ./examples { Example }
import ./layout { Layout }
import ./limits { Limits }
import ./plan { Kit }
import ./regions { Preset }

fn percent_covered(plan: Plan) -> Int {
  wanted = regions.spots_in(plan.regions.map(region => region.outline))
  coverage.measure(wanted, channels.find(plan.layout, plan.limits, plan.size)).percent() else 0
}

test "any common region is all but filled from nothing, with no pair too close and no sensor idle" {
  var plan = Plan { size: each(cap.sizes), layout: Layout() }
  plan.add_region(each(Preset.all).outline())
  fill_gaps(edit plan)
  expect percent_covered(plan) >= 90
  expect channels.too_close(plan.layout, plan.limits, plan.size).is_empty()
  expect channels.idle(plan.layout, channels.find(plan.layout, plan.limits, plan.size)).is_empty()
}

test "the sensors that were there keep their holders and their numbers" {
  before = Example.finger_tapping.plan()
  var plan = copy before
  fill_gaps(edit plan)
  expect plan.layout.sensors[..16] == before.layout.sensors
  expect percent_covered(plan) == 100 and plan.layout.sensors.size <= 18
}

test "no more sensors are used than the instrument has" {
  var plan = Plan { kit: Kit { sources: each(1, 3), detectors: each(1, 2) }, layout: Layout() }
  plan.add_region(Preset.prefrontal.outline())
  fill_gaps(edit plan)
  expect plan.spare(:source) == 0 and plan.spare(:detector) == 0
}

test "nothing is added if there's no region, or no two holders are at a usable distance" {
  var plan = Plan { limits: Limits { shortest: 10, longest: 10 }, layout: Layout() }
  if each(true, false) { plan.add_region(Preset.visual.outline()) }
  fill_gaps(edit plan)
  expect plan.layout.sensors.is_empty()
}

test "where a gap is left, no one more sensor could close it without being too close to another" {
  var plan = Plan { size: 60, layout: Layout() }
  plan.add_region(Preset.parietal.outline())
  fill_gaps(edit plan)
  reached = percent_covered(plan)
  expect reached < 100
  for holder in holders.all.filter(holder => plan.layout.is_free(holder)) {
    for kind in Kind.all {
      var more = copy plan
      more.layout.place(Sensor { kind, holder })
      is_crowded = not channels.too_close(more.layout, more.limits, more.size).is_empty()
      expect is_crowded or percent_covered(more) == reached
    }
  }
}
