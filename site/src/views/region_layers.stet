// The regions as they're drawn on the head: their outlines, what's sensed and what's missed.
import ../drawing/camera { Camera }
import ../drawing/shapes
import ../rules/coverage { Patch }
import ../rules/plan { Region }
import ../state/findings
import ../state/workspace

pub view Regions(camera: Camera) {
  for i, region in workspace.plan.regions key i { <Area camera={camera} region={region}/> }
}

view Area(camera: Camera, region: Region) {
  live path = region.outline.path()
  live far_turns = region.outline.turns_around(camera.far_pole())

  <g class="region" style.--region={region.color()}>
    <path
      class="inside on-{camera.projection.name}"
      d={shapes.area(camera, @path, far_turns: @far_turns)}
    />
    <path class="border" d={shapes.closed_line(camera, @path)}/>
  </g>
}

pub view Sensed(camera: Camera) {
  live patches = findings.usable.map(channel => Patch.of(channel))

  <path
    class="sensed on-{camera.projection.name}"
    d={@patches.map(patch => shapes.patch(camera, patch.center, patch.radius())).join("")}
  />
  <path class="gaps" d={shapes.dots(camera, findings.total_coverage.gaps)}/>
}
