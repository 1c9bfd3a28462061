// SVG paths for things that lie on the scalp.
import math { tau }
import ../rules/channels { Pair }
import ../rules/scalp { Point }
import ../rules/sphere { Vector }
import ./camera { Camera }

pub fn polygon(points: [Point]) -> Text { "M{points.map(point => point.written()).join("L")}Z" }

// The parts of a path that are on the near side of the head.
pub fn line(camera: Camera, path: [Vector]) -> Text {
  var written = "", is_pen_down = false
  for spot in path {
    seen = camera.see(spot)
    if seen.depth >= 0.0 {
      written.add("{if is_pen_down { "L" } else { "M" }}{seen.at.written()}")
    }

    is_pen_down = seen.depth >= 0.0
  }

  written
}

pub fn closed_line(camera: Camera, path: [Vector]) -> Text {
  first = path.first() else return ""
  line(camera, path + [first])
}

// The visible part of the inside of a closed path. Where the path is behind the head, this follows
// the rim. That loses the `far_turns` that it makes around the far pole, counterclockwise, so the
// whole disc is added for each one.
pub fn area(camera: Camera, path: [Vector], far_turns: Int = 0) -> Text {
  radius = outer_radius(camera)
  arc = "A{radius.to_fixed(1)} {radius.to_fixed(1)} 0 0"
  var written = "", last = Point {}
  for i in 0..=path.size {
    seen = camera.see(path[i % path.size])
    offset = seen.at - camera.center()
    if seen.depth >= 0.0 or i == 0 {
      shown = if seen.depth >= 0.0 { seen.at } else { on_rim(camera, offset) }
      written.add("{if i == 0 { "M" } else { "L" }}{shown.written()}")
    } else {
      sweep = if last.x * offset.y > last.y * offset.x { 1 } else { 0 }
      written.add("{arc} {sweep} {on_rim(camera, offset).written()}")
    }

    last = offset
  }

  "{written}Z{disc(camera, is_clockwise: far_turns < 0).repeat(far_turns.abs())}"
}

// An area's seams are kept just outside the rim, where the picture clips them away.
fn outer_radius(camera: Camera) -> F64 { camera.rim_radius() * 1.01 }

fn on_rim(camera: Camera, offset: Point) -> Point {
  angle = offset.y.atan2(offset.x)
  camera.center() + Point { x: angle.cos(), y: angle.sin() } * outer_radius(camera)
}

fn disc(camera: Camera, is_clockwise: Bool = false) -> Text {
  across = Point { x: outer_radius(camera) }
  arc = "A{across.x.to_fixed(1)} {across.x.to_fixed(1)} 0 0 {Int(is_clockwise)} "
  (left, right) = ((camera.center() - across).written(), (camera.center() + across).written())
  "M{left}{arc}{right}{arc}{left}Z"
}

// A round line cap turns each of these empty strokes into a dot.
pub fn dots(camera: Camera, spots: [Vector]) -> Text {
  spots
    .map(spot => camera.see(spot))
    .filter(seen => seen.is_in_view())
    .map(seen => "M{seen.at.written()}h0")
    .join("")
}

// The shortest way over the scalp from a pair's source to its detector.
pub fn link(camera: Camera, pair: Pair) -> Text {
  line(camera, List.filled_by(9, step => pair.spot_at(F64(step) / 8.0)))
}

// The places that are `radius` radians from the center, counterclockwise.
pub fn circle(center: Vector, radius: F64) -> List<Vector> {
  across =
    center.cross(if center.z.abs() < 0.9 { Vector { z: 1.0 } } else { Vector { x: 1.0 } }).unit()
  along = center.cross(across)
  List.filled_by(36, step => {
    turn = F64(step) * tau / 36.0
    center * radius.cos() + (across * turn.cos() + along * turn.sin()) * radius.sin()
  })
}

// A round patch of scalp. It's empty if the patch is wholly out of sight.
pub fn patch(camera: Camera, center: Vector, radius: F64) -> Text {
  if camera.see(center).depth < -radius.sin() { return "" }
  area(camera, circle(center, radius), far_turns: Int(center.dot(camera.far_pole()) > radius.cos()))
}
