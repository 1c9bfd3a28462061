// The greedy search, which keeps adding whatever closes the most gaps for the sensors that it uses.
import ../holders { Holder }
import ../layout { Layout, Sensor }
import ../plan { Plan }
import ./promises { has_room, is_far_enough }
import ./puzzle { Puzzle }

// A layout for a puzzle's plan, and which of the puzzle's gaps it leaves open.
pub type Search { pub readonly layout: Layout, is_open: List<Bool> }

// One or two sensors to add, and the gaps that they'd close.
data Move { sensors: List<Sensor>, gaps: List<Size> }

pub fn Search.open_gaps(self) -> Size { @is_open.count(is_open => is_open) }

// Fewer gaps are better, and then fewer sensors.
pub fn Search.cost(self) -> (Size, Size) { (@open_gaps(), @layout.sensors.size) }

// Starts from the plan's own sensors, and keeps to some of the holders until those are no more use.
pub fn from_scratch(puzzle: Puzzle, first_among: [Holder]) -> Search {
  claim promises.are_kept(puzzle.plan, result.layout)

  filled(puzzle, puzzle.plan.layout, first_among).improved(puzzle)
}

// Starts from sensors that another search proposes. Nothing is proved of them, so each is checked.
pub fn from_proposal(puzzle: Puzzle, proposed: [Sensor]) -> Search {
  claim promises.are_kept(puzzle.plan, result.layout)

  var layout = copy puzzle.plan.layout
  for sensor in proposed {
    if not puzzle.room_for(sensor.kind, layout, holders.all).has(sensor.holder) {
      panic("a proposed sensor has room")
    }

    layout.place(sensor) catch _ { panic("only free holders are proposed") }
  }

  filled(puzzle, layout, holders.all).improved(puzzle)
}

// An early choice can block better ones, or be made needless by them. So each added sensor is taken
// out in turn, to see if the search does better from there, until none of them helps.
fn Search.improved(self, puzzle: Puzzle) -> Search {
  proved require promises.are_kept(puzzle.plan, @layout)
  claim promises.are_kept(puzzle.plan, result.layout)

  var best = copy self
  loop {
    invariant promises.are_kept(puzzle.plan, best.layout)

    before = best.cost()
    for sensor in best.layout.sensors[puzzle.plan.layout.sensors.size..].reversed() {
      var fewer = copy best.layout
      fewer.remove(sensor.holder)
      retry = filled(puzzle, fewer, holders.all)
      if retry.cost() < best.cost() { best = retry }
    }

    if best.cost() == before { return best }
  }
}

// Adds sensors to a layout, in these holders, for as long as a move closes a gap.
fn filled(puzzle: Puzzle, layout: Layout, among: [Holder]) -> Search {
  proved require promises.are_kept(puzzle.plan, layout)
  claim promises.are_kept(puzzle.plan, result.layout)

  var search = Search { layout, is_open: List.filled(puzzle.gap_count, true) }
  for sensor in layout.sensors { search.close_gaps_around(puzzle, sensor) }
  while search.best_move(puzzle, among) is some(move) {
    // Each move is allowed in the layout as it stands by then, so the promises hold after every
    // one.
    invariant promises.are_kept(puzzle.plan, search.layout)

    for sensor in move.sensors {
      search.layout.place(sensor) catch _ { panic("only free holders are proposed") }
      search.close_gaps_around(puzzle, sensor)
    }
  }

  search
}

fn Search.close_gaps_around(edit self, puzzle: Puzzle, sensor: Sensor) {
  for gap in @single(puzzle, sensor).gaps { @is_open[gap] = false }
}

// A move's two sensors also have to be far enough from each other.
spec fn is_allowed(plan: Plan, layout: Layout, sensors: [Sensor]) -> Bool {
  match sensors {
    [only] => has_room(plan, layout, only)
    [source, detector] => source.kind == :source
      and detector.kind == :detector
      and has_room(plan, layout, source)
      and has_room(plan, layout, detector)
      and is_far_enough(source.holder, detector.holder, plan)
    else => false
  }
}

// The move that closes the most gaps for each sensor that it uses.
fn Search.best_move(self, puzzle: Puzzle, among: [Holder]) -> Move? {
  claim if result is some(move) { is_allowed(puzzle.plan, @layout, move.sensors) }

  sources = puzzle.room_for(:source, @layout, among)
  detectors = puzzle.room_for(:detector, @layout, among)
  var moves = sources.map(holder => @single(puzzle, Sensor { kind: :source, holder }))
    + detectors.map(holder => @single(puzzle, Sensor { kind: :detector, holder }))

  for source in sources {
    invariant every move in moves { is_allowed(puzzle.plan, @layout, move.sensors) }

    for link in puzzle.links[source] {
      if not detectors.has(link.other) { continue }
      sensors: List<Sensor> = [
        Sensor { kind: :source, holder: source },
        Sensor { kind: :detector, holder: link.other },
      ]
      moves.push(Move { sensors, gaps: link.gaps.filter(gap => @is_open[gap]) })
    }
  }

  // A move has one sensor or two, so doubling its gaps lets them be divided with nothing left over.
  moves
    .filter(move => not move.gaps.is_empty())
    .max_by(move => move.gaps.size * 2 / move.sensors.size)
}

// The move that adds just this sensor, which makes channels with those that are there.
fn Search.single(self, puzzle: Puzzle, sensor: Sensor) -> Move {
  claim result.sensors == [sensor]

  var closed = Set<Size>()
  for link in puzzle.links[sensor.holder] {
    if @layout.kind_at(link.other) != sensor.kind.other() { continue }
    for gap in link.gaps {
      if @is_open[gap] { closed.add(gap) }
    }
  }

  Move { sensors: [sensor], gaps: closed.keys() }
}
