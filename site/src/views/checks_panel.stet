// What's worth a second look before the cap is built.
import icons { Icon }
import ../rules/cap { CapSize }
import ../rules/channels
import ../rules/holders { Holder }
import ../rules/layout { Kind }
import ../state/editor
import ../state/findings
import ../state/workspace

data Warning { text: Text, holder: Holder? = none }

live shortages = Kind.all.filter(kind => workspace.plan.spare(kind) < 0).map(kind => {
  excess = (-workspace.plan.spare(kind)).with_noun(kind.name, "{kind.name}s")
  Warning { text: "The layout has {excess} more than the instrument." }
})

// A warning only names its caps if the plan is for several.
fn at(sizes: [CapSize]) -> Text {
  if findings.study is none { "" } else { " at {sizes.map(size => "{size}").join(", ")} cm" }
}

live crowded = channels.too_close(findings.layout, findings.limits, findings.smallest).map(pair => {
  length = "{cap.millimeters(pair.length(findings.smallest))} mm long{at([findings.smallest])}"
  text = "{pair.label(findings.layout)} is only {length}, which may dazzle the detector."
  Warning { text, holder: pair.source }
})

live unused = channels.idle_on_any(findings.layout, findings.limits, findings.sizes).map(idle => {
  holder = idle.sensor.holder
  sensor = "{findings.layout.label_at(holder)} in {holders.name(holder)}"
  Warning { text: "{sensor} is in no channel{at(idle.sizes)}.", holder }
})

live warnings = @shortages + @crowded + @unused
pub live count = @warnings.size

pub view ChecksPanel() {
  if findings.layout.sensors.is_empty() {
    <p class="empty">"There are no sensors to check yet."</p>
  } else if @warnings.is_empty() {
    <p class="all-clear">
      <Icon name={icons.circle_check}/>
      "On {findings.caps_named}, every sensor is in a channel and no pair is too close."
    </p>
  }
  <ul class="warnings">
    for i, warning in @warnings key i {
      <li>
        <Icon name={icons.triangle_alert}/>
        <span>{warning.text}</span>
        if warning.holder is some(holder) {
          <button
            class="link"
            aria-label="Show {holders.name(holder)}"
            on.click={editor.go_to(holder)}
          >
            "Show"
          </button>
        }
      </li>
    }
  </ul>
}
