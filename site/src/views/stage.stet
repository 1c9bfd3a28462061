// The large picture of the head, with the controls that float over it.
import browser
import icons { Icon }
import ../drawing/camera { most_zoom }
import ../state/editor
import ../state/findings
import ../state/keyboard
import ../state/playback
import ../state/pointer
import ../state/viewpoint { Side }
import ./holder_card { HolderCard }
import ./overlays
import ./region_layers
import ./scene
import ./toolbar { Toolbar }

pub view Stage() {
  <section class="stage dark" aria-label="Cap">
    <Toolbar/>
    <p class="hint">{editor.tool.hint}</p>
    <div class="viewport">
      <Picture/>
      <Legend/>
      <Inset/>
      <ViewButtons/>
    </div>
    if editor.selected is some(holder) { <HolderCard holder={holder}/> }
  </section>
}

view Picture() {
  live camera = viewpoint.camera

  <svg
    id="picture"
    viewBox="-400 -400 800 800"
    role="application"
    aria-label="The cap"
    tabindex="0"
    class.over-holder={pointer.hovered is not none}
    class.outlining={editor.tool == :outline}
    class.dragging={pointer.gesture != :idle}
    on.keydown={keyboard.press_on_picture(event)}
    on.pointerdown={pointer.press(event)}
    on.pointermove={pointer.move(event)}
    on.pointerup={pointer.lift(event)}
    on.pointercancel={pointer.cancel(event)}
    on.pointerleave={pointer.leave()}
    on.touchstart={take_touch(event)}
    on.wheel={pointer.wheel(event)}
  >
    <scene.Paints/>
    <scene.Head camera={@camera}/>
    if playback.lit_group is none {
      <region_layers.Regions camera={@camera}/>
      <region_layers.Sensed camera={@camera}/>
    } else {
      <scene.Glows camera={@camera}/>
    }
    <scene.Links camera={@camera}/>
    <scene.Holders camera={@camera}/>
    <overlays.UnderSensors camera={@camera}/>
    <scene.Sensors camera={@camera}/>
    <overlays.OverSensors camera={@camera}/>
  </svg>
}

// A browser follows a tap with a click on whatever is under the finger by then, which may be a
// button on the card that the tap opened. Stopping that also stops the tap from moving the focus.
fn take_touch(event: BasicEvent) {
  event.prevent_default()
  document.get_element_by_id("picture")?.focus(focus_visible: false, prevent_scroll: true)
}

view Legend() {
  <ul class="legend" aria-label="Legend">
    <li><span class="key channel"></span>"Channel"</li>
    if findings.study is not none {
      <li><span class="key unusable"></span>"Channel, not usable at {findings.size} cm"</li>
    }
    if playback.lit_group is none {
      <li>
        <span class="key sensed"></span>
        if findings.study is none { "Sensed" } else { "Sensed at {findings.size} cm" }
      </li>
      <li><span class="key gap"></span>"Gap"</li>
    } else {
      <li><span class="key light"></span>"Reach of the light"</li>
    }
    <li><span class="key too-close"></span>"Too close"</li>
  </ul>
}

view Inset() {
  live camera = viewpoint.inset

  <button
    class="plain inset"
    aria-label={@camera.projection.label}
    on.click={viewpoint.swap_projection()}
  >
    <svg viewBox="-400 -400 800 800" aria-hidden="true">
      <scene.Head camera={@camera}/>
      <region_layers.Regions camera={@camera}/>
      <scene.Links camera={@camera}/>
      <scene.Sensors camera={@camera}/>
    </svg>
    {@camera.projection.label}
  </button>
}

view ViewButtons() {
  live zoom = viewpoint.camera.zoom

  <div class="view-buttons" role="group" aria-label="Point of view">
    if viewpoint.camera.projection == :head {
      for side in Side.all {
        <button class="ghost small" on.click={viewpoint.look_from(side)}>{side.label}</button>
      }
    }
    <button
      class="ghost small icon"
      aria-label="Zoom out"
      disabled={@zoom <= 1.0}
      on.click={viewpoint.zoom_by(1.0 / viewpoint.zoom_step)}
    >
      <Icon name={icons.zoom_out}/>
    </button>
    <button
      class="ghost small icon"
      aria-label="Zoom in"
      disabled={@zoom >= most_zoom}
      on.click={viewpoint.zoom_by(viewpoint.zoom_step)}
    >
      <Icon name={icons.zoom_in}/>
    </button>
  </div>
}
