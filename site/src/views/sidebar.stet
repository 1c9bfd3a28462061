// The figures and settings beside the head.
import widgets/tabs
import ../rules/layout { Kind }
import ../state/findings
import ../state/panels { Panel }
import ../state/workspace
import ./checks_panel { ChecksPanel }
import ./flashing_panel { FlashingPanel }
import ./instrument_panel { InstrumentPanel }
import ./regions_panel { RegionsPanel }
import ./size_chart { SizeChart }

pub view Sidebar() {
  <aside aria-label="Plan">
    <Totals/>
    <SizeChart/>
    <tabs.Tabs
      id="panels"
      aria-label="Details"
      items={Panel.all}
      selected={panels.panel}
      on.select={panels.open(value)}
    >
      view label(item) {
        {item.label}
        if item == :checks and checks_panel.count > 0 {
          " " <span class="badge warning">{checks_panel.count}</span>
        }
      }
    </tabs.Tabs>
    <tabs.Panel id="panels">
      match panels.panel {
        :regions => <RegionsPanel/>
        :flashing => <FlashingPanel/>
        :checks => <ChecksPanel/>
        :instrument => <InstrumentPanel/>
      }
    </tabs.Panel>
  </aside>
}

view Totals() {
  <dl class="totals">
    for kind in Kind.all {
      <div>
        <dt><span class="swatch {kind.name}"></span>{kind.plural}</dt>
        <dd class.danger={workspace.plan.spare(kind) < 0}>
          {findings.layout.holders_of(kind).size}
          <small>" of {workspace.plan.kit.count(kind)}"</small>
        </dd>
      </div>
    }
    <div>
      <dt>"Channels"</dt>
      <dd>
        {findings.numbered.size}
        if findings.every_cap_notice is some(notice) {
          " " <small class="every-cap">{notice}</small>
        }
      </dd>
    </div>
    <div>
      <dt>"Covered"</dt>
      <dd>
        if findings.total_coverage.percent() is some(percent) { "{percent}%" } else { "–" }
      </dd>
    </div>
  </dl>
}
