// The bar along the top of the page.
import icons { Icon }
import widgets/tabs
import ../state/panels { Screen }
import ../state/workspace
import ./help { HelpButton }
import ./plan_menu { PlanMenu }

pub view Header() {
  <header class="top">
    <h1><Icon name={icons.brain}/>"Cap Layout"</h1>
    <input
      class="plan-name quiet"
      aria-label="Plan name"
      placeholder="Untitled plan"
      maxlength="60"
      value={workspace.plan.name}
      on.input={workspace.change(it => it.name = copy value, topic: "name")}
    />
    <tabs.Tabs
      id="screens"
      class="screens"
      aria-label="Screens"
      items={Screen.all}
      selected={panels.screen}
      on.select={panels.go_to(value)}
    >
      view label(screen) { {screen.label} }
    </tabs.Tabs>
    <div class="actions">
      <PlanMenu/>
      <button
        class="ghost icon"
        aria-label="Undo"
        data-tip="Undo"
        disabled={not workspace.can_undo}
        on.click={workspace.undo()}
      >
        <Icon name={icons.undo_2}/>
      </button>
      <button
        class="ghost icon"
        aria-label="Redo"
        data-tip="Redo"
        disabled={not workspace.can_redo}
        on.click={workspace.redo()}
      >
        <Icon name={icons.redo_2}/>
      </button>
      <HelpButton/>
    </div>
  </header>
}
