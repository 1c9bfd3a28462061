// What follows from the plan, for its study if it has one, and else at the cap size that's chosen.
// Each value reads just the parts of the plan that it needs, where a method such as `Plan.groups`
// or `Plan.wanted_spots` would read it all. So an edit that leaves those parts alone doesn't redo
// it.
import ../rules/channels { Pair }
import ../rules/coverage
import ../rules/flashing
import ../rules/holders { Holder }
import ../rules/layout { Layout, Sensor }
import ../rules/limits { Fit }
import ../rules/plan { Plan }
import ../rules/regions
import ../rules/report
import ./pointer
import ./workspace

live carried: (Holder, Holder)? = if pointer.gesture is :carrying(from, to) {
  (from, to)
} else {
  none
}

// A sensor that's being dragged counts where it would land, so every figure follows the drag.
pub live layout = as_if_dropped(workspace.plan.layout, @carried)
pub live plan = Plan { ..workspace.plan, layout: @layout }
pub live limits = workspace.plan.limits
pub live size = workspace.plan.size
pub live study = workspace.plan.study
pub live pairing = workspace.plan.twins
pub live sizes = workspace.plan.sizes()
pub live smallest = workspace.plan.smallest_size()

pub live numbered = channels.numbered(@layout, @limits, @sizes)
pub live on_every_cap = channels.on_every_cap(@layout, @limits, @sizes)

// This goes wherever a study's channels are counted.
pub live every_cap_notice: Text? = if @study is none {
  none
} else {
  "{@on_every_cap.size} on every cap"
}

// These are what the head shows of the chosen cap by itself.
pub live usable = channels.find(@layout, @limits, @size)
pub live too_close = channels.too_close(@layout, @limits, @size)
pub live idle = channels.idle(@layout, @usable)

pub live groups = flashing.groups(@layout, @limits, @smallest, @pairing)

// The caps that the plan is for, as a sentence names them.
pub live caps_named = match @study {
  some(study) => "caps of {study.size_text()} cm"
  none => "the {@size} cm cap"
}

// This goes wherever the groups are given, since light reaches more detectors on a smaller cap.
pub live safe_notice: Text? = if @groups.is_empty() {
  none
} else {
  "Groups safe at {report.safe_range(@groups, @layout, @limits)}"
}

live outlines = workspace.plan.outlines()
live region_spots = @outlines.map(outline => regions.spots_in([outline]))
pub live wanted_spots = regions.spots_in(@outlines)

live usable_on_each = @sizes.map(cap_size => channels.find(@layout, @limits, cap_size))

pub live region_coverages = @region_spots.map(spots => coverage.measure(spots, @usable_on_each))

pub live total_coverage = coverage.measure(@wanted_spots, @usable_on_each)

pub fn fit(pair: Pair) -> Fit { @limits.fit(pair.length(@size)) }

pub fn nearby_pairs(sensor: Sensor) -> List<Pair> {
  channels.nearby_pairs(sensor, @layout, @limits, @size, @sizes)
}

fn as_if_dropped(take moved: Layout, move: (Holder, Holder)?) -> Layout {
  if move is some((from, to)) and moved.is_free(to) {
    moved.move(from, to) catch _ { panic("the holder is free") }
  }

  moved
}
