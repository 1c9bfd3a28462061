// The distances that the instrument works at, and how many sensors it has.
import widgets/range_slider { Range }
import ../rules/layout { Kind }
import ../rules/limits { ChannelMm, ReachMm }
import ../rules/plan { Sockets }
import ../state/workspace

pub view InstrumentPanel() {
  live chosen = workspace.plan.limits

  <div class="stack">
    <ChannelLengths/>
    <label>
      <span class="setting">"Stray light reaches " <b>"{@chosen.reach} mm"</b></span>
      <input
        type="range"
        aria-label="Reach"
        min={@chosen.longest}
        max={limits.most_reach_mm}
        value={Int(@chosen.reach)}
        on.input={if ReachMm.of(value) is some(reach) { set_reach(reach) }}
      />
      <small>"Sources this close to the same detector never flash together."</small>
    </label>
    <div class="kit">
      for kind in Kind.all {
        <label>
          "{kind.plural} available"
          <input
            type="number"
            min="1"
            max={plan.most_of_a_kind}
            value={workspace.plan.kit.count(kind)}
            on.change={set_sockets(kind, value)}
          />
        </label>
      }
    </div>
  </div>
}

// The slider needs a var of its own, which has to follow the plan through an Undo.
view ChannelLengths() {
  live saved = Range { low: workspace.plan.limits.shortest, high: workspace.plan.limits.longest }
  var lengths = @saved

  task follow_plan {
    restart on @saved

    @lengths = @saved
  }

  <div class="lengths">
    <span class="setting">"Channel length " <b>"{@saved.low} to {@saved.high} mm"</b></span>
    <range_slider.Slider
      aria-label="Channel length"
      low_label="Shortest channel"
      high_label="Longest channel"
      min={limits.least_mm}
      max={limits.most_channel_mm}
      value={edit @lengths}
      on.input={set_lengths(ChannelMm(@lengths.low), ChannelMm(@lengths.high))}
    />
    <small class="muted">
      "A shorter pair barely sees the brain, and a longer one gets too little light."
    </small>
  </div>
}

fn set_lengths(shortest: ChannelMm, longest: ChannelMm) {
  workspace.change(it => it.limits = it.limits.with_lengths(shortest, longest), topic: "lengths")
}

fn set_reach(reach: ReachMm) {
  workspace.change(it => it.limits = it.limits.with_reach(reach), topic: "reach")
}

fn set_sockets(kind: Kind, wanted: Int) {
  count = Sockets(wanted.clamp(1, plan.most_of_a_kind))
  workspace.change(it => if kind == :source {
    it.kit.sources = count
  } else {
    it.kit.detectors = count
  })
}
