// The number of channels at each cap size. Its bars are also how a size is chosen.
import ../rules/cap { CapSize }
import ../rules/channels
import ../state/findings
import ../state/workspace
import ./study_setting { StudySetting }

pub view SizeChart() {
  live counts = cap.sizes.map(size => channels.find(findings.layout, findings.limits, size).size)
  live tallest = max(@counts.max() else 0, 1)

  <section class="sizes">
    <h2>"Channels at each cap size " <small>"Head circumference, cm"</small></h2>
    <div class="bars" role="group" aria-label="Cap size">
      for i, size in cap.sizes key size {
        <button
          class="plain"
          class.in-study={workspace.plan.is_in_study(size)}
          disabled={not workspace.plan.allows_size(size)}
          aria-label="{size} cm, {@counts[i].with_noun("channel", "channels")}"
          aria-pressed={size == findings.size}
          data-size={size}
          on.click={choose(size)}
        >
          <span class="count">{@counts[i]}</span>
          <span class="bar" style.height="{2 + @counts[i] * 40 / @tallest}px"></span>
          <span class="size">{size}</span>
        </button>
      }
    </div>
    <StudySetting/>
  </section>
}

pub view SizeSelect() {
  <select
    aria-label="Cap size"
    value={Int(findings.size)}
    on.change={if CapSize.of(value) is some(size) { choose(size) }}
  >
    for size in cap.sizes if workspace.plan.allows_size(size) {
      <option value={size}>"{size} cm cap"</option>
    }
  </select>
}

fn choose(size: CapSize) {
  workspace.change(it => it = it.with_size(size), topic: "size")
}
