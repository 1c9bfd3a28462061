// The problem that both searches work on: a plan's gaps, and the channels that would close them.
import ../cap { CapSize }
import ../channels { Pair }
import ../coverage { Patch }
import ../holders { Holder }
import ../layout { Kind, Layout, Sensor }
import ../plan { Plan }
import ../sphere { Vector }
import ./promises { has_room, is_far_enough }

// A spot, and the largest of the plan's caps that misses it. A new pair is never too close on the
// smallest, so if it's usable on this cap, it's usable on all that miss the spot. So a gap is
// closed by one new channel or not at all.
data Gap { spot: Vector, size: CapSize }

// A holder at a usable distance from another, and the gaps that a channel between them would close.
pub data Link { other: Holder, gaps: List<Size> }

// The plan is on its smallest cap, where the sensors are closest together. `links` is by holder,
// and a gap goes by its number, from 0.
pub type Puzzle {
  pub readonly plan: Plan,
  pub readonly links: List<List<Link>>,
  pub readonly gap_count: Size,
}
  // No link is too short, so a new source and a new detector can go at its two ends.
  claim every from, links in @links {
    from < holders.count and every link in links { is_far_enough(Holder(from), link.other, @plan) }
  }

pub fn Puzzle.of(plan: Plan) -> Puzzle {
  claim identical(result.plan, Plan { ..plan, size: plan.smallest_size() })

  smallest = Plan { ..plan, size: plan.smallest_size() }
  gaps = gaps_in(plan)
  proof holders.all_are_in_order()
  links = holders.all.map(from => links_from(from, smallest, gaps))
  Puzzle { plan: smallest, links, gap_count: gaps.size }
}

fn gaps_in(plan: Plan) -> List<Gap> {
  sizes = plan.sizes()
  sensing = sizes.map(
    size => channels.find(plan.layout, plan.limits, size).map(channel => Patch.of(channel))
  )
  plan.wanted_spots().filter_map(spot => {
    missing = try sensing.find_last_where(patches => not patches.any(patch => patch.covers(spot)))
    Gap { spot, size: sizes[missing] }
  })
}

fn links_from(from: Holder, plan: Plan, gaps: [Gap]) -> List<Link> {
  claim every link in result { is_far_enough(from, link.other, plan) }

  var links = List<Link>()
  for other in holders.all {
    if plan.limits.fit(cap.distance(from, other, plan.size)) != :usable { continue }
    pair = Pair { source: from, detector: other }
    (patch, usable_at) = (Patch.of(pair), channels.usable_sizes(pair, plan.limits))
    var covered = List<Size>()
    for i, gap in gaps {
      if patch.covers(gap.spot) and usable_at.has(gap.size) { covered.push(i) }
    }

    if not covered.is_empty() { links.push(Link { other, gaps: covered }) }
  }

  links
}

// Whether a source and a detector in these holders would be too close.
pub fn Puzzle.are_too_close(self, one: Holder, other: Holder) -> Bool {
  @plan.limits.fit(cap.distance(one, other, @plan.size)) == :too_close
}

// Which of these holders could take one more sensor of a kind, and might close a gap with it.
pub fn Puzzle.room_for(self, kind: Kind, layout: Layout, among: [Holder]) -> List<Holder> {
  claim every holder in result { has_room(@plan, layout, Sensor { kind, holder }) }

  if layout.holders_of(kind).size >= @plan.kit.count(kind) { return [] }
  others = layout.holders_of(kind.other())
  among.filter(holder => {
    if @links[holder].is_empty() or not layout.is_free(holder) { return false }
    not others.any(other => {
      pair = Pair.joining(Sensor { kind, holder }, other)
      @are_too_close(pair.source, pair.detector)
    })
  })
}
