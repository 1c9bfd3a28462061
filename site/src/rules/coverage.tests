import ../model
import ./holders { called }
import ./scalp
import ./sphere { place }

fn pair(source: Str, detector: Str) -> Pair {
  Pair { source: called(source), detector: called(detector) }
}

test "a channel senses a circle whose diameter runs from its source to its detector" {
  // Cz is at the top of the head, and C2 is 22.5 degrees to its right.
  patch = Patch.of(pair("Cz", "C2"))
  expect patch.radius().to_degrees().is_near(11.25, 1e-6)
  expect patch.covers(place(0.5, 90.0)) and patch.covers(place(22.0, 90.0))
  expect not patch.covers(place(0.5, -90.0)) and not patch.covers(place(23.0, 90.0))
}

test "the area that one channel covers is that of its circle" {
  // At 56 cm the circle is 3.5 cm across, which makes 9.6 square centimeters.
  coverage = measure(scalp.spots(), [[each(pair("Cz", "C2"), pair("C3", "C5"))]])
  expect scalp.area(coverage.spot_count - coverage.gaps.size, 56).is_near(9.6, 0.6)
}

test "a spot that two channels sense is counted once" {
  spots = [place(11.0, 90.0), place(45.0, -90.0), place(46.0, -90.0), place(90.0, 180.0)]
  coverage = measure(spots, [[pair("Cz", "C2"), pair("C2", "Cz")]])
  expect coverage.percent() == 25
  expect coverage.worst_holder() == called("C3")
}

test "a spot is covered only if every cap senses it, though not by the same channel" {
  (near_top, near_c3) = (place(11.0, 90.0), place(45.0, -90.0))
  small: List<Pair> = [pair("Cz", "C2"), pair("C3", "C1")]
  large: List<Pair> = [pair("C1", "C4")]
  expect measure([near_top], [small, large]).percent() == 100
  expect measure([near_top, near_c3], [small, large, small]).gaps == [near_c3]
  expect measure([near_top], [small, [], large]).percent() == 0
}

test "one gap in a thousand spots keeps a region from 100%" {
  expect Coverage { spot_count: 1000, gaps: [place(0.0, 0.0)] }.percent() == 99
  expect Coverage { spot_count: 1000, gaps: [] }.worst_holder() is none
}

test "the spot under a sensor is sensed, whichever end of the channel is the source" {
  (one, other) = each(("FC5", "C5"), ("P9", "PO9"))
  spots = scalp.spots()
  expect measure(spots, [[pair(one, other)]]) == measure(spots, [[pair(other, one)]])
  expect measure(
    [holders.position(called(one)), holders.position(called(other))],
    [[pair(one, other)]],
  ).percent() == 100
}

test "every channel that a cap can have leaves as many gaps as the model says" {
  source = each(holders.all)
  spots = scalp.spots()
  sites = spots.map(spot => model.site_at(spot))

  for detector in holders.all {
    (from, to) = (model.sites[source], model.sites[detector])
    if source == detector or model.length(from, to, 44) > 600 { continue }
    missed = sites.count(site => not model.senses(from, to, site))
    expect measure(spots, [[Pair { source, detector }]]).gaps.size == missed
  }
}
