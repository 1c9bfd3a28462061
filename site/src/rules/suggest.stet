// Fill the gaps, which proposes sensors for what the regions' channels miss. It takes the best of
// two greedy searches and an annealed one, so what it finds is good but may not be the best.
import ./cap { CapSize }
import ./filling/annealing
import ./filling/greedy
import ./filling/promises { adds_no_close_pair, only_adds, stays_within_kit }
import ./filling/puzzle { Puzzle }
import ./holders { Holder }
import ./plan { Plan }

const coarse_grid: List<Holder> = holders.all.filter(holder => not holders.is_half_step(holder))

// Adds sensors, as far as the instrument has them to spare, and leaves those that are there alone.
pub fn fill_gaps(edit plan: Plan) {
  claim only_adds(old plan, plan.layout)
    and identical(plan, Plan { ..old plan, layout: plan.layout })
  claim stays_within_kit(old plan, plan.layout)
  claim every size: CapSize {
    if (old plan).is_for(size) { adds_no_close_pair(Plan { ..old plan, size }, plan.layout) }
  }

  puzzle = Puzzle.of(plan)
  proof cap.never_shorter_than_on(puzzle.plan.size)

  // Keeping to the coarse grid at first often avoids a dead end, and sometimes leads into one.
  var best = greedy.from_scratch(puzzle, coarse_grid)
  unconfined = greedy.from_scratch(puzzle, holders.all)
  if unconfined.cost() < best.cost() { best = unconfined }

  // Both can end where only several changes at once would close a gap.
  if best.open_gaps() > 0 {
    annealed = greedy.from_proposal(puzzle, annealing.propose(puzzle))
    if annealed.cost() < best.cost() { best = annealed }
  }

  plan.layout = best.layout
}
