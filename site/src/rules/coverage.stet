// How much of a region the channels sense. A channel is taken to sense the round patch of scalp
// between its source and its detector. That's a guide for planning, and no model of light in
// tissue.
import ./channels { Pair }
import ./holders { Holder }
import ./sphere { Vector }

pub type Patch { pub readonly center: Vector, least_dot: F64 }

pub fn Patch.of(channel: Pair) -> Patch {
  source = holders.position(channel.source)
  center = sphere.midpoint(source, holders.position(channel.detector))

  // Some spots lie exactly on a rim, such as one under a sensor. The nudge takes them all in, where
  // noise in the last bit would make a gap that depends on which end is the source.
  Patch { center, least_dot: center.dot(source) - 1e-12 }
}

pub fn Patch.covers(self, spot: Vector) -> Bool { @center.dot(spot) >= @least_dot }

// In radians.
pub fn Patch.radius(self) -> F64 { @least_dot.acos() }

pub data Coverage { spot_count: Size, gaps: List<Vector> } where gaps.size <= spot_count

pub spec fn is_sensed(spot: Vector, channels: [Pair]) -> Bool {
  any channel in channels { Patch.of(channel).covers(spot) }
}

// `caps` has the channels that are usable on each cap, of which there may be just one. A spot
// needn't be sensed by the same channel on all of them.
pub fn measure(spots: [Vector], caps: [List<Pair>]) -> Coverage {
  // Every spot counts, and is covered exactly when every cap senses it.
  claim result.spot_count == spots.size
  claim identical(result.gaps, spots.filter(spot => not every usable in caps {
    is_sensed(spot, usable)
  }))

  // So nothing is called fully covered while a spot of it is missed, or the other way round.
  claim (result.percent() == 100)
    == (not spots.is_empty() and every spot in spots {
      every usable in caps { is_sensed(spot, usable) }
    })

  sensing = caps.map(usable => usable.map(channel => Patch.of(channel)))
  gaps = spots.filter(spot => not sensing.all(patches => patches.any(patch => patch.covers(spot))))
  Coverage { spot_count: spots.size, gaps }
}

// The share that's covered, rounded down. It's none if there's nothing to cover.
pub fn Coverage.percent(self) -> Int? {
  claim (result is none) == (@spot_count == 0)

  // A gap is never rounded away.
  claim if result is some(percent) { 0 <= percent <= 100 and (percent == 100) == @gaps.is_empty() }

  claim if result is some(percent) {
    percent * @spot_count <= (@spot_count - @gaps.size) * 100 < (percent + 1) * @spot_count
  }

  if @spot_count == 0 { return none }
  (@spot_count - @gaps.size) * 100 / @spot_count
}

// The holder that the most gaps are nearest to, which tells a person where to look.
pub fn Coverage.worst_holder(self) -> Holder? {
  var tally = Map<Holder, Int>()
  for gap in @gaps { tally.get_or_insert(holders.nearest(gap), 0) += 1 }
  tally.keys().max_by(holder => tally[holder])
}
