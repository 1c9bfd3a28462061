// What's worth a second look before the cap is built.
import icons { Icon }
import ../rules/cap
import ../rules/holders { Holder }
import ../rules/layout { Kind }
import ../state/editor
import ../state/findings
import ../state/workspace

data Warning { text: Text, holder: Holder? = none }

live shortages = Kind.all.filter(kind => workspace.plan.spare(kind) < 0).map(kind => {
  excess = (-workspace.plan.spare(kind)).with_noun(kind.name, "{kind.name}s")
  Warning { text: "The layout has {excess} more than the instrument." }
})

live crowded = findings.too_close.map(pair => {
  length = cap.millimeters(pair.length(findings.size))
  text = "{pair.label(findings.layout)} is only {length} mm long, which may dazzle the detector."
  Warning { text, holder: pair.source }
})

live unused = findings.idle.map(sensor => {
  text =
    "{findings.layout.label_at(sensor.holder)} in {holders.name(sensor.holder)} is in no channel."
  Warning { text, holder: sensor.holder }
})

live warnings = @shortages + @crowded + @unused
pub live count = @warnings.size

pub view ChecksPanel() {
  if findings.layout.sensors.is_empty() {
    <p class="empty">"There are no sensors to check yet."</p>
  } else if @warnings.is_empty() {
    <p class="all-clear">
      <Icon name={icons.circle_check}/>
      "On the {findings.size} cm cap, every sensor is in a channel and no pair is too close."
    </p>
  }
  <ul class="warnings">
    for i, warning in @warnings key i {
      <li>
        <Icon name={icons.triangle_alert}/>
        <span>{warning.text}</span>
        if warning.holder is some(holder) {
          <button
            class="link"
            aria-label="Show {holders.name(holder)}"
            on.click={editor.go_to(holder)}
          >
            "Show"
          </button>
        }
      </li>
    }
  </ul>
}
