// The figures and settings beside the head.
import ../rules/layout { Kind }
import ../state/findings
import ../state/workspace
import ./instrument_panel { InstrumentPanel }
import ./size_chart { SizeChart }

pub view Sidebar() {
  <aside aria-label="Plan">
    <Totals/>
    <SizeChart/>
    <InstrumentPanel/>
  </aside>
}

view Totals() {
  <dl class="totals">
    for kind in Kind.all {
      <div>
        <dt><span class="swatch {kind.name}"></span>{kind.plural}</dt>
        <dd class.danger={workspace.plan.spare(kind) < 0}>
          {findings.layout.holders_of(kind).size}
          <small>" of {workspace.plan.kit.count(kind)}"</small>
        </dd>
      </div>
    }
    <div>
      <dt>"Channels"</dt>
      <dd>{findings.usable.size}</dd>
    </div>
  </dl>
}
