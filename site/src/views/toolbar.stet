// The tools, the Arrange menu, and a field for finding a holder by its name.
import icons { Icon }
import widgets/combobox
import widgets/menus
import ../rules/holders { Holder }
import ../rules/layout { Layout }
import ../state/editor { Tool }
import ../state/findings
import ../state/workspace

pub view Toolbar() {
  <div class="toolbar">
    <div class="segmented" role="group" aria-label="Tool">
      for tool in Tool.all {
        <button
          data-tip="{tool.label} tool"
          data-tip-keys={tool.shortcut.upper_ascii()}
          aria-pressed={editor.tool == tool}
          on.click={editor.pick_up(tool)}
        >
          match tool {
            :source | :detector => <span class="swatch {tool.name}"></span>
            :erase => <Icon name={icons.eraser}/>
            :outline => <Icon name={icons.lasso}/>
          }
          {tool.label}
        </button>
      }
    </div>
    <ArrangeMenu/>
    <HolderFinder/>
  </div>
}

view ArrangeMenu() {
  <menus.Menu disabled={workspace.plan.layout.sensors.is_empty()}>
    view label() { "Arrange" <Icon name={icons.chevron_down}/> }
    <menus.MenuItem on.click={workspace.change(it => it.layout.mirror())}>
      "Mirror to the other side"
    </menus.MenuItem>
    <menus.MenuItem on.click={workspace.change(it => it.layout.renumber())}>
      "Renumber from the front"
    </menus.MenuItem>
    <menus.MenuItem on.click={workspace.change(it => it.layout = Layout())}>
      "Remove all sensors"
    </menus.MenuItem>
  </menus.Menu>
}

// Holders whose name or sensor begins with what was typed. The closest match comes first.
fn matching(typed: Str, layout: Layout) -> List<Holder> {
  wanted = typed.trim().lower_ascii()
  by_name = holders.all.filter(holder => holders.name(holder).lower_ascii().starts_with(wanted))
  by_sensor = holders.all.filter(
    holder => not by_name.has(holder) and layout.label_at(holder).lower_ascii().starts_with(wanted)
  )

  by_name.sorted_by(holder => holders.name(holder).size)
    + by_sensor.sorted_by(holder => layout.number_at(holder) else 0)
}

view HolderFinder() {
  var typed = ""
  live found = matching(@typed, findings.layout)

  <combobox.Combobox
    class="finder"
    aria-label="Find a holder"
    placeholder="Find C3, S2…"
    no_options="No holder has that name."
    mode={:auto_highlight}
    text={@typed}
    options={@found}
    on.input={@typed = value}
    on.pick={
      editor.go_to(value)
      @typed = ""
      Window.focus("picture")
    }
  >
    view row(holder) {
      "{holders.name(holder)} " <small class="muted">{findings.layout.label_at(holder)}</small>
    }
  </combobox.Combobox>
}
