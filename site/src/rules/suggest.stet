// Proposes sensors that fill the gaps in the regions. It's greedy, so what it finds is good but may
// not be the best.
import ./cap
import ./channels { Pair }
import ./coverage { Patch }
import ./holders { Holder }
import ./layout { Kind, Sensor }
import ./plan { Plan }
import ./regions
import ./sphere { Vector }

// A holder at a usable distance from another, and the gaps that a channel between them would cover.
data Link { other: Holder, gaps: List<Size> }

// While it `is_coarse`, a search leaves the half-step holders empty.
type Search {
  plan: Plan,
  links: Frozen<List<List<Link>>>,
  is_open: List<Bool>,
  is_coarse: Bool = false,
}

// One or two sensors to add, and the gaps that they'd close.
data Move { sensors: List<Sensor>, gaps: List<Size> }

// Adds sensors, as far as the instrument has them to spare, and leaves those that are there alone.
pub fn fill_gaps(edit plan: Plan) {
  usable = channels.find(plan.layout, plan.limits, plan.size)
  wanted = regions.spots_in(plan.regions.map(region => region.outline))
  gaps = coverage.measure(wanted, usable).gaps
  links = Frozen.of(holders.all.map(from => links_from(from, plan, gaps)))
  start = Search { plan, links, is_open: List.filled(gaps.size, true) }

  // Keeping to the coarse grid at first often avoids a dead end, and sometimes leads into one.
  attempts = [true, false].map(is_coarse => start.finished(is_coarse))
  best = attempts.min_by(search => search.cost()) else panic("there are two attempts")
  plan.layout = best.plan.layout
}

fn Search.finished(self, begins_coarse: Bool) -> Search {
  var search = Search { ..self, is_coarse: begins_coarse }
  search.fill()
  search.is_coarse = false

  // An early choice can block better ones, or be made needless by them. So each added sensor is
  // taken out in turn, to see if the search does better from there.
  for _ in 0..2 {
    for sensor in search.plan.layout.sensors[@plan.layout.sensors.size..].reversed() {
      var retry = copy search
      retry.plan.layout.remove(sensor.holder)
      retry.fill()
      if retry.cost() < search.cost() { search = retry }
    }
  }

  search
}

fn Search.cost(self) -> (Size, Size) {
  (@is_open.count(is_open => is_open), @plan.layout.sensors.size)
}

fn Search.fill(edit self) {
  @is_open.fill(true)
  for sensor in copy @plan.layout.sensors { @close_gaps_around(sensor) }
  while @best_move() is some(move) {
    for sensor in move.sensors {
      @plan.layout.place(sensor) catch _ { panic("only free holders are proposed") }
      @close_gaps_around(sensor)
    }
  }
}

fn Search.close_gaps_around(edit self, sensor: Sensor) {
  for gap in @single(sensor).gaps { @is_open[gap] = false }
}

fn links_from(from: Holder, plan: Plan, gaps: [Vector]) -> List<Link> {
  var links = List<Link>()
  for other in holders.all {
    if plan.limits.fit(cap.distance(from, other, plan.size)) != :usable { continue }
    patch = Patch.of(Pair { source: from, detector: other })
    var covered = List<Size>()
    for i, gap in gaps {
      if patch.covers(gap) { covered.push(i) }
    }

    if not covered.is_empty() { links.push(Link { other, gaps: covered }) }
  }

  links
}

// The move that closes the most gaps for each sensor that it uses.
fn Search.best_move(self) -> Move? {
  (sources, detectors) = (@room_for(:source), @room_for(:detector))
  var moves = sources.map(holder => @single(Sensor { kind: :source, holder }))
    + detectors.map(holder => @single(Sensor { kind: :detector, holder }))

  for source in sources {
    for link in @links[source] {
      if not detectors.has(link.other) { continue }
      sensors: List<Sensor> = [
        Sensor { kind: :source, holder: source },
        Sensor { kind: :detector, holder: link.other },
      ]
      moves.push(Move { sensors, gaps: link.gaps.filter(gap => @is_open[gap]) })
    }
  }

  moves
    .filter(move => not move.gaps.is_empty())
    .max_by(move => move.gaps.size * 2 / move.sensors.size)
}

// The free holders where a sensor of this kind wouldn't be too close to one of the other kind.
fn Search.room_for(self, kind: Kind) -> List<Holder> {
  if @plan.spare(kind) <= 0 { return [] }
  others = @plan.layout.holders_of(kind.other())
  holders.all.filter(holder => @may_use(holder) and not others.any(other => @crowds(holder, other)))
}

fn Search.may_use(self, holder: Holder) -> Bool {
  if @is_coarse and holders.is_half_step(holder) { return false }
  not @links[holder].is_empty() and @plan.layout.is_free(holder)
}

fn Search.crowds(self, a: Holder, b: Holder) -> Bool {
  @plan.limits.fit(cap.distance(a, b, @plan.size)) == :too_close
}

fn Search.single(self, sensor: Sensor) -> Move {
  var closed = Set<Size>()
  for link in @links[sensor.holder] {
    if @plan.layout.kind_at(link.other) != sensor.kind.other() { continue }
    for gap in link.gaps {
      if @is_open[gap] { closed.add(gap) }
    }
  }

  Move { sensors: [sensor], gaps: closed.keys() }
}
