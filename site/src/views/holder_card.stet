// What's in the selected holder, and what can be done with it.
import icons { Icon }
import ../rules/cap
import ../rules/channels { Pair }
import ../rules/holders { Holder }
import ../rules/layout { Kind, Sensor }
import ../rules/limits
import ../state/editor
import ../state/findings

pub view HolderCard(holder: Holder) {
  live kind = findings.layout.kind_at(holder)

  <section class="holder-card" aria-label="Selected holder" tabindex="-1">
    <header>
      <h2 aria-live="polite">
        if @kind is some(kind) {
          <span class="swatch {kind.name}"></span>
          "{findings.layout.label_at(holder)} in {holders.name(holder)}"
        } else {
          "{holders.name(holder)} is empty"
        }
      </h2>
      <button class="ghost small icon" aria-label="Deselect" on.click={editor.select(none)}>
        <Icon name={icons.x}/>
      </button>
    </header>
    if @kind is some(kind) {
      <NearbyPairs sensor={Sensor { kind, holder }}/>
      <footer>
        <button class="small" on.click={editor.exchange(holder)}>"Make {kind.other().name}"</button>
        <button class="small" on.click={editor.remove(holder)}>"Remove"</button>
      </footer>
    } else {
      <footer>
        for choice in Kind.all {
          <button class="small" on.click={editor.place(choice, holder)}>"Add {choice.name}"</button>
        }
      </footer>
    }
  </section>
}

view NearbyPairs(sensor: Sensor) {
  live pairs = findings.nearby_pairs(sensor)

  if @pairs.is_empty() {
    <p class="muted">"No {sensor.kind.other().name} is within reach."</p>
  }
  <ul>
    for pair in @pairs key pair {
      <li class="fit-{findings.fit(pair).name}">
        <b>{findings.layout.label_at(pair.holder_of(sensor.kind.other()))}</b>
        " {cap.millimeters(pair.length(findings.size))} mm "
        <small>{verdict(pair)}</small>
      </li>
    }
  </ul>
}

fn verdict(pair: Pair) -> Text {
  fit = findings.fit(pair)
  match (findings.numbered.find(pair), limits.fault(fit)) {
    (some(index), none) => "channel {index + 1}"
    (some(index), some(fault)) => "channel {index + 1}, {fault}"
    (none, some(fault)) => if fit == :too_far { "stray light" } else { fault }
    (none, none) => panic("a usable pair is a channel")
  }
}
