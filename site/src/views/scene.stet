// The head and what's on it, as layers of an SVG picture.
import ../drawing/camera { Camera }
import ../drawing/mannequin
import ../drawing/shapes
import ../rules/cap
import ../rules/channels { Pair }
import ../rules/holders { Holder }
import ../rules/layout { Kind }
import ../rules/scalp
import ../state/findings
import ../state/playback

const hem = scalp.hem()

// Both pictures on the page use these.
pub view Paints() {
  <defs>
    <radialGradient id="skin" cx="0.38" cy="0.4" r="0.75">
      <stop offset="0" stop-color="#c9cfe2"/>
      <stop offset="1" stop-color="#79829f"/>
    </radialGradient>
    <linearGradient id="neck" x1="0" y1="0" x2="0" y2="1">
      <stop offset="0.6" stop-color="#5f6885"/>
      <stop offset="1" stop-color="#5f6885" stop-opacity="0"/>
    </linearGradient>
    <radialGradient id="fabric" cx="0.4" cy="0.32" r="0.75">
      <stop offset="0" stop-color="#39456b"/>
      <stop offset="1" stop-color="#1a2138"/>
    </radialGradient>
  </defs>
}

pub view Head(camera: Camera) {
  live far_turns = if scalp.is_on_cap(camera.far_pole()) { -1 } else { 0 }

  if camera.projection == :head {
    features = mannequin.features(camera)
    <clipPath id="head-rim">
      <circle cx={camera.center().x} cy={camera.center().y} r={camera.head_radius()}/>
    </clipPath>
    <path fill="url(#neck)" d={mannequin.neck(camera)}/>
    for i, feature in features key i {
      if not feature.is_in_front { <path class="feature" d={feature.path}/> }
    }
    <path fill="url(#skin)" d={mannequin.skull(camera)}/>
    <path class="expression" d={mannequin.expression(camera)}/>
    for i, feature in features key i {
      if feature.is_in_front { <path class="feature" d={feature.path}/> }
    }
  } else {
    <clipPath id="map-rim"><path d={shapes.area(camera, hem)}/></clipPath>
    <path class="feature" d={mannequin.map_features(camera)}/>
  }
  <path
    class="area on-{camera.projection.name}"
    fill="url(#fabric)"
    d={shapes.area(camera, hem, far_turns: @far_turns)}
  />
  <path class="hem" d={shapes.closed_line(camera, hem)}/>
}

pub view Holders(camera: Camera) {
  for holder in holders.all {
    seen = camera.see_holder(holder)
    if not seen.is_in_view() { continue }
    outward = seen.at - camera.center()
    name = holders.name(holder)
    is_minor = holders.is_half_step(holder)
    radius = if is_minor { 4.5 } else { 6.5 }
    <g class="holder" data-holder={name} transform="translate({seen.at.written()})">
      <ellipse
        rx={radius * seen.depth}
        ry={radius}
        transform="rotate({outward.y.atan2(outward.x).to_degrees().to_fixed(0)})"
      />
      if seen.depth > 0.45 and (not is_minor or camera.zoom > 1.6) {
        <text y={if findings.layout.is_free(holder) { 18 } else { 27 }}>
          {name}
        </text>
      }
    </g>
  }
}

// Whether some group is lit, and this source isn't in it.
fn is_dark(source: Holder) -> Bool {
  playback.lit_group is not none and not playback.lit_sources.has(source)
}

// Each lit source glows as far as its light reaches.
pub view Glows(camera: Camera) {
  live reach = F64(findings.limits.reach) / cap.radius_mm(findings.size)

  for source in playback.lit_sources {
    <g class="glow on-{camera.projection.name}">
      for ring in 1..=6 {
        <path d={shapes.patch(camera, holders.position(source), @reach * F64(ring) / 6.0)}/>
      }
    </g>
  }
}

pub view Links(camera: Camera) {
  for pair in findings.numbered if findings.fit(pair) != :usable key pair {
    <Channel camera={camera} pair={pair} class="unusable"/>
  }
  for pair in findings.too_close key pair {
    <path class="too-close" d={shapes.link(camera, pair)}/>
  }
  for pair in findings.usable key pair { <Channel camera={camera} pair={pair}/> }
}

view Channel(camera: Camera, pair: Pair, ...path) {
  <path
    class="channel"
    class.dimmed={is_dark(pair.source)}
    data-pair={pair.label(findings.layout)}
    d={shapes.link(camera, pair)}
    ...
  />
}

pub view Sensors(camera: Camera) {
  for sensor in findings.layout.sensors key sensor.holder {
    <Marker
      camera={camera}
      holder={sensor.holder}
      kind={sensor.kind}
      label={findings.layout.label_at(sensor.holder)}
      class.dimmed={sensor.kind == :source and is_dark(sensor.holder)}
      class.idle={findings.idle.has(sensor)}
    />
  }
}

// Sources are round and detectors are square, so that color isn't all that tells them apart.
pub view Marker(camera: Camera, holder: Holder, kind: Kind, label: Str, ...g) {
  live seen = camera.see_holder(holder)

  if @seen.is_in_view() {
    <g
      class="sensor {kind.name}"
      data-at={holders.name(holder)}
      transform="translate({@seen.at.written()}) scale({(0.62 + 0.38 * @seen.depth).to_fixed(2)})"
      ...
    >
      match kind {
        :source => <circle r="15"/>
        :detector => <rect x="-14" y="-14" width="28" height="28" rx="7"/>
      }
      <text>{label}</text>
    </g>
  }
}
