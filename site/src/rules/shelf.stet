// The shelf is the Plan menu's list of earlier plans, which were open before another was. Undo
// can't be their only way back, since a reload or another tab clears it.
import json { Json }
import ./plan { Plan }

// `keep` trims the shelf to this many plans, which the Plan menu says in words. `exchange` never
// trims, so after Undo of a reopening there can be more, until the next `keep`.
const trimmed_size = 10

// The latest comes first.
pub data Shelf is Json { plans: List<Plan> = [] }

pub fn Shelf.keep(edit self, latest: Plan) {
  claim 1 <= @plans.size <= trimmed_size and @plans[0] == latest

  // A plan only goes once the shelf is full of later ones.
  claim every i, earlier in old @plans { i >= trimmed_size - 1 or @plans.has(earlier) }

  if @plans.find(latest) is some(index) { @plans.remove(index) }
  @plans.insert(0, latest)
  @plans.truncate(trimmed_size)
}

// A plan that's reopened comes off, and the one that was open goes on, if it's worth keeping.
pub fn Shelf.exchange(edit self, reopened: Plan, latest: Plan?) {
  spec others = (old @plans).filter(earlier => earlier != reopened and earlier != latest)
  claim @plans == if latest is some(kept) { [kept] + others } else { others }

  // No plan is lost, however full the shelf is, and no copy is left to push another out later.
  claim every earlier in old @plans { earlier == reopened or @plans.has(earlier) }
  claim latest == reopened or not @plans.has(reopened)

  // So a shelf that had the reopened plan is no fuller.
  claim if (old @plans).has(reopened) { @plans.size <= (old @plans).size }

  @plans.retain(earlier => earlier != reopened and earlier != latest)
  if latest is some(kept) { @plans.insert(0, kept) }
}
