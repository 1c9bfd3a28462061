// Proposes sensors that fill the gaps in the regions. It takes the best of two greedy searches and
// an annealed one, so what it finds is good but may not be the best.
import ./annealing { Link, Puzzle }
import ./cap { CapSize }
import ./channels { Pair }
import ./coverage { Patch }
import ./holders { Holder }
import ./layout { Kind, Sensor }
import ./plan { Plan }
import ./regions
import ./sphere { Vector }

// A spot, and the largest of the plan's caps that misses it. A new pair is never too close on the
// smallest, so if it's usable on this cap, it's usable on all that miss the spot. So a gap is
// closed by one new channel or not at all.
data Gap { spot: Vector, size: CapSize }

// A search has its plan on the smallest cap, where the sensors are closest together. While it
// `is_coarse`, it leaves the half-step holders empty.
type Search {
  plan: Plan,
  links: Frozen<List<List<Link>>>,
  is_open: List<Bool>,
  is_coarse: Bool = false,
}
  // No link is too short, so a new source and a new detector can go at its two ends.
  claim every from, links in @links {
    from < holders.count and every link in links { is_far_enough(Holder(from), link.other, @plan) }
  }

// One or two sensors to add, and the gaps that they'd close.
data Move { sensors: List<Sensor>, gaps: List<Size> }

spec fn is_far_enough(source: Holder, detector: Holder, plan: Plan) -> Bool {
  cap.distance(source, detector, plan.size) >= plan.limits.shortest * 10
}

// The sensors that were there keep their holders and their numbers, and no setting changes.
spec fn only_adds(before: Plan, after: Plan) -> Bool {
  after.layout.sensors.starts_with(before.layout.sensors)
    and identical(after, Plan { ..before, layout: after.layout })
}

spec fn used(plan: Plan, kind: Kind) -> Int {
  plan.layout.sensors.count(sensor => sensor.kind == kind)
}

// A layout that was made by hand may already have too many of a kind, and then gets no more.
spec fn stays_within_kit(before: Plan, after: Plan) -> Bool {
  used(after, :source) <= max(used(before, :source), before.kit.sources)
    and used(after, :detector) <= max(used(before, :detector), before.kit.detectors)
}

// Any pair that's too close was there already.
spec fn adds_no_close_pair(before: Plan, after: Plan) -> Bool {
  every source in after.layout.sensors {
    every detector in after.layout.sensors {
      source.kind != :source
        or detector.kind != :detector
        or is_far_enough(source.holder, detector.holder, before)
        or (before.layout.sensors.has(source) and before.layout.sensors.has(detector))
    }
  }
}

spec fn keeps_promises(before: Plan, after: Plan) -> Bool {
  only_adds(before, after) and stays_within_kit(before, after) and adds_no_close_pair(before, after)
}

// Adds sensors, as far as the instrument has them to spare, and leaves those that are there alone.
pub fn fill_gaps(edit plan: Plan) {
  claim only_adds(old plan, plan)
  claim stays_within_kit(old plan, plan)
  claim every size: CapSize {
    if (old plan).is_for(size) { adds_no_close_pair(Plan { ..old plan, size }, plan) }
  }

  smallest = Plan { ..plan, size: plan.smallest_size() }
  gaps = gaps_in(plan)
  proof holders.all_are_in_order()
  proof cap.never_shorter_than_on(smallest.size)
  links = Frozen.of(holders.all.map(from => links_from(from, smallest, gaps)))
  start = Search { plan: smallest, links, is_open: List.filled(gaps.size, true) }

  // Keeping to the coarse grid at first often avoids a dead end, and sometimes leads into one.
  attempts = [true, false].map(is_coarse => start.finished([], is_coarse))
  var best = attempts.min_by(search => search.cost()) else panic("there are two attempts")

  // Both can end where only several changes at once would close a gap.
  if best.is_open.has(true) {
    annealed = start.finished(start.puzzle().solve(), false)
    if annealed.cost() < best.cost() { best = annealed }
  }

  plan.layout = best.plan.layout
}

fn gaps_in(plan: Plan) -> List<Gap> {
  sizes = plan.sizes()
  sensing = sizes.map(
    size => channels.find(plan.layout, plan.limits, size).map(channel => Patch.of(channel))
  )
  regions.spots_in(plan.regions.map(region => region.outline)).filter_map(spot => {
    missing = try sensing.find_last_where(patches => not patches.any(patch => patch.covers(spot)))
    Gap { spot, size: sizes[missing] }
  })
}

fn Search.finished(self, proposed: [Sensor], begins_coarse: Bool) -> Search {
  claim keeps_promises(@plan, result.plan)

  var search = Search { ..self, is_coarse: begins_coarse }
  search.accept(proposed)
  search.fill()
  search.is_coarse = false

  // An early choice can block better ones, or be made needless by them. So each added sensor is
  // taken out in turn, to see if the search does better from there, until none of them helps.
  loop {
    invariant keeps_promises(@plan, search.plan)

    before = search.cost()
    for sensor in search.plan.layout.sensors[@plan.layout.sensors.size..].reversed() {
      var retry = copy search
      retry.plan.layout.remove(sensor.holder)
      retry.fill()
      if retry.cost() < search.cost() { search = retry }
    }

    if search.cost() == before { return search }
  }
}

// Nothing is proved of what annealing proposes, so each of its sensors is checked here.
fn Search.accept(edit self, proposed: [Sensor]) {
  claim keeps_promises(old @plan, @plan)

  for sensor in proposed {
    invariant keeps_promises(old @plan, @plan)

    if not @room_for(sensor.kind).has(sensor.holder) { panic("a proposed sensor has room") }
    @plan.layout.place(sensor) catch _ { panic("only free holders are proposed") }
  }
}

fn Search.puzzle(self) -> Puzzle {
  Puzzle {
    plan: @plan,
    choices: Kind.all.flat_map(kind => @room_for(kind).map(holder => Sensor { kind, holder })),
    links: @links,
    is_too_close: holders.all.map(
      holder => holders.all.map(other => @crowds(Sensor { kind: :source, holder }, other))
    ),
    gap_count: @is_open.size,
  }
}

fn Search.cost(self) -> (Size, Size) {
  (@is_open.count(is_open => is_open), @plan.layout.sensors.size)
}

fn Search.fill(edit self) {
  claim keeps_promises(old @plan, @plan)

  @is_open.fill(true)
  for sensor in copy @plan.layout.sensors { @close_gaps_around(sensor) }
  while @best_move() is some(move) {
    // Each move is allowed in the plan as it stands by then, so the promises hold after every one.
    invariant keeps_promises(old @plan, @plan)

    for sensor in move.sensors {
      @plan.layout.place(sensor) catch _ { panic("only free holders are proposed") }
      @close_gaps_around(sensor)
    }
  }
}

fn Search.close_gaps_around(edit self, sensor: Sensor) {
  for gap in @single(sensor).gaps { @is_open[gap] = false }
}

fn links_from(from: Holder, plan: Plan, gaps: [Gap]) -> List<Link> {
  claim every link in result { is_far_enough(from, link.other, plan) }

  var links = List<Link>()
  for other in holders.all {
    if plan.limits.fit(cap.distance(from, other, plan.size)) != :usable { continue }
    pair = Pair { source: from, detector: other }
    (patch, usable_at) = (Patch.of(pair), channels.usable_sizes(pair, plan.limits))
    var covered = List<Size>()
    for i, gap in gaps {
      if patch.covers(gap.spot) and usable_at.has(gap.size) { covered.push(i) }
    }

    if not covered.is_empty() { links.push(Link { other, gaps: covered }) }
  }

  links
}

// A move's two sensors also have to be far enough from each other.
spec fn is_allowed(plan: Plan, sensors: [Sensor]) -> Bool {
  match sensors {
    [only] => has_room(plan, only)
    [source, detector] => source.kind == :source
      and detector.kind == :detector
      and has_room(plan, source)
      and has_room(plan, detector)
      and is_far_enough(source.holder, detector.holder, plan)
    else => false
  }
}

// The move that closes the most gaps for each sensor that it uses.
fn Search.best_move(self) -> Move? {
  claim if result is some(move) { is_allowed(@plan, move.sensors) }

  (sources, detectors) = (@room_for(:source), @room_for(:detector))
  var moves = sources.map(holder => @single(Sensor { kind: :source, holder }))
    + detectors.map(holder => @single(Sensor { kind: :detector, holder }))

  for source in sources {
    invariant every move in moves { is_allowed(@plan, move.sensors) }

    for link in @links[source] {
      if not detectors.has(link.other) { continue }
      sensors: List<Sensor> = [
        Sensor { kind: :source, holder: source },
        Sensor { kind: :detector, holder: link.other },
      ]
      moves.push(Move { sensors, gaps: link.gaps.filter(gap => @is_open[gap]) })
    }
  }

  moves
    .filter(move => not move.gaps.is_empty())
    .max_by(move => move.gaps.size * 2 / move.sensors.size)
}

// Whether this is a sensor that the instrument can spare, and that's too close to none in the plan.
spec fn has_room(plan: Plan, sensor: Sensor) -> Bool {
  match sensor.kind {
    :source => used(plan, :source) < plan.kit.sources and every other in plan.layout.sensors {
      other.kind == :source or is_far_enough(sensor.holder, other.holder, plan)
    }
    :detector => used(plan, :detector) < plan.kit.detectors and every other in plan.layout.sensors {
      other.kind == :detector or is_far_enough(other.holder, sensor.holder, plan)
    }
  }
}

// The free holders where a sensor of this kind wouldn't be too close to one of the other kind.
fn Search.room_for(self, kind: Kind) -> List<Holder> {
  claim every holder in result { has_room(@plan, Sensor { kind, holder }) }

  if @plan.spare(kind) <= 0 { return [] }
  others = @plan.layout.holders_of(kind.other())
  holders.all.filter(
    holder => @may_use(holder) and not others.any(other => @crowds(Sensor { kind, holder }, other))
  )
}

fn Search.may_use(self, holder: Holder) -> Bool {
  if @is_coarse and holders.is_half_step(holder) { return false }
  not @links[holder].is_empty() and @plan.layout.is_free(holder)
}

fn Search.crowds(self, sensor: Sensor, other: Holder) -> Bool {
  @plan.limits.fit(Pair.joining(sensor, other).length(@plan.size)) == :too_close
}

fn Search.single(self, sensor: Sensor) -> Move {
  claim result.sensors == [sensor]

  var closed = Set<Size>()
  for link in @links[sensor.holder] {
    if @plan.layout.kind_at(link.other) != sensor.kind.other() { continue }
    for gap in link.gaps {
      if @is_open[gap] { closed.add(gap) }
    }
  }

  Move { sensors: [sensor], gaps: closed.keys() }
}
