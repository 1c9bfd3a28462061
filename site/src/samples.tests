// Plans for tests to try. Sensors that are scattered over the whole cap seldom meet, so these crowd
// around one holder, as a real layout does.
import random
import ./model
import ./rules/cap { CapSize }
import ./rules/holders
import ./rules/layout { Layout, Sensor }
import ./rules/limits { ChannelMm, Limits, ReachMm }
import ./rules/plan { Kit, Plan, Sockets }
import ./rules/regions { Outline }

// It has up to 14 sensors and two regions, and any limits that the sliders allow.
pub fn plan_from(seed: Int, size: CapSize) -> Plan {
  var rng = random.stream(seed, size)
  shortest = ChannelMm(rng.between(10, 40))
  longest = ChannelMm(rng.between(shortest, 60))
  limits = Limits { shortest, longest, reach: ReachMm(rng.between(longest, 100)) }
  kit = Kit { sources: Sockets(rng.between(3, 12)), detectors: Sockets(rng.between(3, 12)) }
  var plan = Plan { size, limits, kit, layout: Layout() }

  middle = model.sites[rng.below(holders.count)]
  near = holders.all.sorted_by(holder => model.length(middle, model.sites[holder], 56))
  for holder in rng.sample(near[..rng.between(14, 50)], rng.between(4, 14)) {
    sensor = Sensor { kind: if rng.chance(0.5) { :source } else { :detector }, holder }
    plan.layout.place(sensor) catch _ { panic("a sample has no holder twice") }
  }

  for _ in 0..rng.below(3) {
    corners = rng.sample(near[..20], 3).map(holder => holders.position(holder))
    if Outline.around(corners) is some(outline) { plan.add_region(outline) }
  }

  plan
}
