// The top bar's Plan menu, and the buttons beside it that open and save a plan file.
import icons { Icon }
import uploads
import widgets/menus
import ../rules/examples { Example }
import ../rules/plan { Plan }
import ../state/editor
import ../state/files
import ../state/workspace

pub view PlanMenu() {
  <menus.Menu class="ghost">
    view label() { "Plan" <Icon name={icons.chevron_down}/> }
    <menus.MenuItem on.click={editor.open(Plan.empty())}>"New, empty plan"</menus.MenuItem>
    <hr/>
    for example in Example.all {
      <menus.MenuItem on.click={editor.open(example.plan())}>
        "Example: {example.label}"
      </menus.MenuItem>
    }
    if not workspace.reopenable.is_empty() {
      <hr/>
      <p class="kept muted">"The ten latest are kept. Save a file to keep one for good."</p>
    }
    for i, earlier in workspace.reopenable key i {
      <menus.MenuItem class="earlier" on.click={editor.open(earlier)}>
        "Reopen: {earlier.title()}, {earlier.layout.sensors.size.with_noun("sensor", "sensors")}"
      </menus.MenuItem>
    }
  </menus.Menu>
  <uploads.FileButton
    class="ghost icon"
    aria-label="Open a plan file"
    data-tip="Open a plan file"
    accept=".json,application/json"
    multiple={false}
    on.files={for file in value { files.open_plan(file) }}
  >
    <Icon name={icons.folder_open}/>
  </uploads.FileButton>
  <button
    class="ghost icon"
    aria-label="Save as a file"
    data-tip="Save as a file"
    on.click={files.download_plan()}
  >
    <Icon name={icons.save}/>
  </button>
}
