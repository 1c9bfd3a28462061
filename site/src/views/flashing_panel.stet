// The groups of sources that flash together.
import icons { Icon }
import ../rules/flashing
import ../rules/twins { Pairing }
import ../state/findings
import ../state/playback
import ../state/workspace

pub view FlashingPanel() {
  live steps = findings.groups.size
  live sources = findings.layout.holders_of(:source).size
  live fewest = flashing.fewest_possible(findings.layout, findings.limits, findings.smallest)

  <label class="pairing">
    <input
      type="checkbox"
      checked={findings.pairing == :together}
      on.change={workspace.change(it => it.twins = Pairing.of(checked))}
    />
    "Flash twins together"
  </label>
  if @steps == 0 {
    <p class="empty">"Add some sources to see which of them can flash together."</p>
  } else {
    <div class="stack">
      <div class="summary">
        <p>
          <b>
            "{@sources.with_noun("source", "sources")} in {@steps.with_noun("group", "groups")}"
          </b>
          <small>
            if @steps < @sources {
              "A scan is {(F64(@sources) / F64(@steps)).to_fixed(1)}× as fast as one source at a time."
            } else {
              "Each source needs a turn of its own."
            }
            if @steps == @fewest and @steps > 1 { " No fewer groups would do." }
          </small>
        </p>
        <button on.click={playback.toggle()}>
          if playback.is_playing {
            <Icon name={icons.pause}/> "Pause"
          } else {
            <Icon name={icons.play}/> "Play"
          }
        </button>
      </div>
      <TwinCount/>
      <ol class="groups">
        for i, group in findings.groups key i {
          <li>
            <button
              class="plain"
              aria-pressed={playback.lit_group == i}
              on.click={playback.show(i)}
            >
              <b>"Group {i + 1} "</b>
              <span class="members">
                for source in group { <span>"{findings.layout.label_at(source)} "</span> }
              </span>
            </button>
          </li>
        }
      </ol>
      <small class="muted">
        "Two sources within {findings.limits.reach} mm of one detector never share a group. "
        "These groups are for {findings.caps_named}."
      </small>
      if findings.safe_notice is some(notice) { <b class="safe-sizes">{notice}</b> }
    </div>
  }
}

view TwinCount() {
  live pairs = twins.find(findings.layout)
  live apart = @pairs.filter(pair => not pair.flash_together(findings.groups))

  if @pairs.is_empty() { return }
  <p class="twins">
    <span>
      match @pairs.size - @apart.size {
        0 => "No twins flash together."
        1 => "1 pair of twins flashes together."
        count => "{count} pairs of twins flash together."
      }
    </span>
    if findings.pairing == :together and not @apart.is_empty() {
      labels = @apart.map(pair => pair.label(findings.layout))
      " "
      <small class="muted">"Kept apart, since both reach one detector: {labels.join(", ")}."</small>
    }
  </p>
}
