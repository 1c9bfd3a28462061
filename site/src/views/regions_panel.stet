// The regions of interest, and how well each is covered.
import icons { Icon }
import widgets/menus
import ../rules/coverage { Coverage }
import ../rules/holders
import ../rules/plan { Region }
import ../rules/regions { Preset }
import ../rules/scalp
import ../state/editor
import ../state/findings
import ../state/workspace

pub view RegionsPanel() {
  live has_room = workspace.plan.has_room_for_region()

  <div class="stack">
    if workspace.plan.regions.is_empty() {
      <p class="empty">
        "Outline a region on the head, or add a common one, to see where the channels leave gaps."
      </p>
    }
    <ul class="regions" tabindex="-1">
      for i, region in workspace.plan.regions key i {
        <RegionRow region={region} coverage={findings.region_coverages[i]}/>
      }
    </ul>
    <div class="row">
      <menus.Menu disabled={not @has_room}>
        view label() { <Icon name={icons.plus}/> "Add region" }
        <menus.MenuItem on.click={editor.pick_up(:outline)}>"Draw an outline"</menus.MenuItem>
        <hr/>
        for preset in Preset.all {
          <menus.MenuItem on.click={editor.add_region(preset.outline(), name: preset.label)}>
            {preset.label}
          </menus.MenuItem>
        }
      </menus.Menu>
      <button
        class="primary"
        disabled={findings.total_coverage.gaps.is_empty()}
        on.click={editor.fill_gaps()}
      >
        <Icon name={icons.wand_sparkles}/>
        "Fill the gaps"
      </button>
    </div>
  </div>
}

view RegionRow(region: Region, coverage: Coverage) {
  live percent = coverage.percent()

  <li style.--region={region.color()}>
    <span class="ring"></span>
    <input
      class="quiet"
      aria-label="Name of region {region.hue + 1}"
      placeholder="Unnamed region"
      maxlength="40"
      value={region.name}
      on.input={editor.rename_region(region.hue, value)}
    />
    <b class="percent">
      if @percent is some(percent) { "{percent}%" } else { "–" }
    </b>
    <menus.Menu class="ghost small icon" aria-label="Options for {region.title()}">
      view label() { <Icon name={icons.ellipsis}/> }
      <menus.MenuItem on.click={editor.show_region(region.outline)}>
        "Show on the head"
      </menus.MenuItem>
      <menus.MenuItem
        disabled={not workspace.plan.has_room_for_region()}
        on.click={editor.add_region(region.outline.mirrored())}
      >
        "Copy to the other side"
      </menus.MenuItem>
      <menus.MenuItem on.click={editor.remove_region(region.hue)}>"Delete region"</menus.MenuItem>
    </menus.Menu>
    <div class="meter"><div style.width="{@percent else 0}%"></div></div>
    <small class="gap">
      if coverage.worst_holder() is some(holder) {
        "{scalp.area(coverage.gaps.size, findings.size).to_fixed(1)} cm² missed, most of all near "
        <button class="link" on.click={editor.go_to(holder)}>{holders.name(holder)}</button>
      } else if coverage.spot_count == 0 {
        "Too small to measure"
      } else {
        "No gaps"
      }
    </small>
  </li>
}
