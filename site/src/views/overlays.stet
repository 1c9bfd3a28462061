// What's drawn over the cap for the moment: the selection, and what a click would add.
import ../drawing/camera { Camera }
import ../drawing/shapes
import ../rules/cap
import ../rules/channels { Pair }
import ../rules/holders { Holder }
import ../rules/layout { Sensor }
import ../rules/regions
import ../rules/scalp
import ../state/editor
import ../state/findings
import ../state/pointer
import ./scene

// The sensor that a click would place under the pointer.
live ghost: Sensor? = match (pointer.hovered, editor.tool.places) {
  (some(holder), some(kind)) if findings.layout.is_free(holder) => Sensor { kind, holder }
  else => none
}

live ghost_pairs: List<Pair> = match @ghost {
  some(sensor) => findings.nearby_pairs(sensor)
    .filter(pair => is_too_close(pair) or pair.is_channel(findings.limits, findings.sizes))
  none => []
}

live ringed: Holder? = if pointer.gesture is :carrying(_, to) { to } else { editor.selected }

// The pairs whose lengths are shown.
live measured: List<Pair> = match (pointer.hovered, @ringed) {
  _ if @ghost is not none => @ghost_pairs
  (some(holder), _) | (none, some(holder)) => (
    findings.numbered.filter(pair => not is_too_close(pair)) + findings.too_close
  ).filter(pair => pair.has(holder))
  (none, none) => []
}

pub view UnderSensors(camera: Camera) {
  for pair in @ghost_pairs key pair {
    <path
      class="preview"
      class.too-close={is_too_close(pair)}
      class.too-long={is_too_long(pair)}
      d={shapes.link(camera, pair)}
    />
  }
  if @ringed is some(holder) {
    seen = camera.see_holder(holder)
    if seen.is_in_view() {
      <circle class="ring" cx={seen.at.x} cy={seen.at.y} r="22"/>
    }
  }
  if @ghost is some(sensor) {
    <scene.Marker
      class="ghost-sensor"
      camera={camera}
      holder={sensor.holder}
      kind={sensor.kind}
      label="+"
    />
  }
}

pub view OverSensors(camera: Camera) {
  if pointer.gesture is :outlining(stroke) {
    <path class="stroke" d={shapes.closed_line(camera, camera.loop_under(stroke))}/>
  }
  if not editor.corners.is_empty() {
    corners = editor.corners.map(holder => holders.position(holder))
    sides = regions.loop_straight_on_map(
      camera.loop_for_picked(editor.corners).map(spot => scalp.flatten(spot))
    )
    <path class="stroke" d={shapes.closed_line(camera, sides)}/>
    <path class="corners" d={shapes.dots(camera, corners)}/>
  }
  for pair in @measured key pair {
    seen = camera.see(pair.spot_at(0.5))
    if seen.is_in_view() {
      <g
        class="length"
        class.too-close={is_too_close(pair)}
        class.too-long={is_too_long(pair)}
        transform="translate({seen.at.written()})"
      >
        <rect x="-17" y="-9" width="34" height="18" rx="9"/>
        <text>{cap.millimeters(pair.length(findings.size))}</text>
      </g>
    }
  }
  if pointer.hovered is some(holder) and holders.is_half_step(holder) {
    seen = camera.see_holder(holder)
    <text class="name" x={seen.at.x} y={seen.at.y + 27.0}>{holders.name(holder)}</text>
  }
}

fn is_too_close(pair: Pair) -> Bool { findings.fit(pair) == :too_close }
fn is_too_long(pair: Pair) -> Bool { findings.fit(pair) == :too_far }
