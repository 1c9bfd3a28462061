// The plans that were put aside when another was opened. Undo can't be their only way back, since a
// reload or another tab clears it.
import json { Json }
import ./plan { Plan }

// The Plan menu gives this number in words.
pub const most_plans = 10

// The latest comes first.
pub data Shelf is Json { plans: List<Plan> = [] }

pub fn Shelf.keep(edit self, latest: Plan) {
  claim 1 <= @plans.size <= most_plans and @plans[0] == latest

  // A plan only goes once the shelf is full of later ones.
  claim every i, earlier in old @plans { i >= most_plans - 1 or @plans.has(earlier) }

  if @plans.find(latest) is some(index) { @plans.remove(index) }
  @plans.insert(0, latest)
  @plans.truncate(most_plans)
}
