// What follows from the plan, for its study if it has one, and else at the cap size that's chosen.
import ../rules/channels
import ../rules/coverage
import ../rules/flashing
import ../rules/holders { Holder }
import ../rules/layout { Layout }
import ../rules/regions
import ../rules/report
import ./pointer
import ./workspace

live carried: (Holder, Holder)? = if pointer.gesture is :carrying(from, to) {
  (from, to)
} else {
  none
}

// A sensor that's being dragged counts where it would land, so every figure follows the drag.
pub live layout = as_if_dropped(workspace.plan.layout, @carried)
pub live limits = workspace.plan.limits
pub live size = workspace.plan.size
pub live study = workspace.plan.study
pub live smallest = workspace.plan.smallest_size()

pub live usable = channels.find(@layout, @limits, @size)
pub live too_close = channels.too_close(@layout, @limits, @size)
pub live idle = channels.idle(@layout, @usable)
pub live groups = flashing.groups(@layout, @limits, @smallest)

// The caps that the plan is for, as a sentence names them.
pub live caps_named = match @study {
  some(range) => "caps of {range.range()} cm"
  none => "the {@size} cm cap"
}

// This goes wherever the groups are given, since light reaches more detectors on a smaller cap.
pub live safe_notice: Text? = if @groups.is_empty() {
  none
} else {
  "Groups safe at {report.safe_range(@groups, @layout, @limits)}"
}

live outlines = workspace.plan.regions.map(region => region.outline)
live region_spots = @outlines.map(outline => regions.spots_in([outline]))
pub live wanted_spots = regions.spots_in(@outlines)

pub live region_coverages = @region_spots.map(spots => coverage.measure(spots, @usable))
pub live total_coverage = coverage.measure(@wanted_spots, @usable)

fn as_if_dropped(take moved: Layout, move: (Holder, Holder)?) -> Layout {
  if move is some((from, to)) and moved.is_free(to) {
    moved.move(from, to) catch _ { panic("the holder is free") }
  }

  moved
}
