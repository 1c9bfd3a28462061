// What Fill the gaps promises of the layout that it leaves, whichever search found it.
import ../cap
import ../holders { Holder }
import ../layout { Kind, Layout, Sensor }
import ../plan { Plan }

pub spec fn is_far_enough(source: Holder, detector: Holder, plan: Plan) -> Bool {
  cap.distance(source, detector, plan.size) >= plan.limits.shortest * 10
}

// The sensors that were there keep their holders and their numbers.
pub spec fn only_adds(before: Plan, after: Layout) -> Bool {
  after.sensors.starts_with(before.layout.sensors)
}

spec fn used(layout: Layout, kind: Kind) -> Int {
  layout.sensors.count(sensor => sensor.kind == kind)
}

// A layout that was made by hand may already have too many of a kind, and then gets no more.
pub spec fn stays_within_kit(before: Plan, after: Layout) -> Bool {
  used(after, :source) <= max(used(before.layout, :source), before.kit.sources)
    and used(after, :detector) <= max(used(before.layout, :detector), before.kit.detectors)
}

// Any pair that's too close was there already.
pub spec fn adds_no_close_pair(before: Plan, after: Layout) -> Bool {
  every source in after.sensors {
    every detector in after.sensors {
      source.kind != :source
        or detector.kind != :detector
        or is_far_enough(source.holder, detector.holder, before)
        or (before.layout.sensors.has(source) and before.layout.sensors.has(detector))
    }
  }
}

pub spec fn are_kept(before: Plan, after: Layout) -> Bool {
  only_adds(before, after) and stays_within_kit(before, after) and adds_no_close_pair(before, after)
}

// Whether the plan's instrument can spare this sensor, and it's too close to none in the layout.
// Adding such a sensor keeps the promises.
pub spec fn has_room(plan: Plan, layout: Layout, sensor: Sensor) -> Bool {
  match sensor.kind {
    :source => used(layout, :source) < plan.kit.sources and every other in layout.sensors {
      other.kind == :source or is_far_enough(sensor.holder, other.holder, plan)
    }
    :detector => used(layout, :detector) < plan.kit.detectors and every other in layout.sensors {
      other.kind == :detector or is_far_enough(other.holder, sensor.holder, plan)
    }
  }
}
