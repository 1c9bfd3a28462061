// The regions of interest, each of which is a polygon on the flat map.
import ./holders
import ./scalp { Point }
import ./sphere { Vector }

pub const most_corners = 400
pub const most_coordinate = 1300

// Corners are kept in tenths of a degree, which is finer than a hand can draw.
pub type Coordinate = Int where -most_coordinate <= it <= most_coordinate
pub data Corner { x: Coordinate, y: Coordinate }

pub data Outline { corners: List<Corner> } where 3 <= corners.size <= most_corners

fn corner_at(spot: Vector) -> Corner {
  point = scalp.flatten(scalp.onto_cap(spot)) * 10.0
  Corner {
    x: point.x.round().to_int_clamped(-most_coordinate, most_coordinate),
    y: point.y.round().to_int_clamped(-most_coordinate, most_coordinate),
  }
}

fn Corner.point(self) -> Point { Point { x: F64(@x), y: F64(@y) } * 0.1 }

// Closes a path that someone drew. It's none if that encloses too little of the cap to measure.
pub fn Outline.around(path: [Vector]) -> Outline? {
  var corners = List<Corner>()
  stride = path.size / most_corners + 1
  for i, spot in path {
    if i % stride == 0 { corners.push(corner_at(spot)) }
  }

  if not (3 <= corners.size <= most_corners) { return none }
  outline = Outline { corners }
  if spots_in([outline]).size < 4 { return none }
  outline
}

// The loop that joins these corners by the shortest ways along the head. A very long one takes
// longer steps, so that `Outline.around` doesn't thin it and cut its corners.
pub fn shortest_loop(corners: [Vector]) -> List<Vector> {
  var spacing = 3.0
  loop {
    var path = List<Vector>()
    for i, from in corners {
      path += shortest_way(from, corners[(i + 1) % corners.size], spacing)
    }

    if path.size < most_corners or path.size == corners.size { return path }
    spacing *= 2.0
  }
}

// It stops short of `to`, and its steps are at most `spacing` on the flat map. Where the way leaves
// the cap, it follows the edge.
fn shortest_way(from: Vector, to: Vector, spacing: F64) -> List<Vector> {
  start = scalp.onto_cap(from)
  if (scalp.flatten(scalp.onto_cap(to)) - scalp.flatten(start)).length() <= spacing {
    return [start]
  }

  // Between opposite sides of the head, neither way around is shorter, so it goes over the top.
  is_across = from.cross(to).z.abs() < 1e-9 and from.x * to.x + from.y * to.y < -1e-9
  via = if is_across { Vector { z: 1.0 } } else { sphere.midpoint(from, to) }
  shortest_way(from, via, spacing) + shortest_way(via, to, spacing)
}

// A rounded outline inside the polygon that has these holders at its corners.
pub fn Outline.rounded_inside(names: Str) -> Outline {
  var path = holders.listed(names).map(holder => holders.position(holder))
  for _ in 0..3 { path = with_corners_cut(path) }
  Outline { corners: path.map(spot => corner_at(spot)) }
}

fn with_corners_cut(path: [Vector]) -> List<Vector> {
  var cut = List<Vector>()
  for i, from in path {
    to = path[(i + 1) % path.size]
    cut.push((from * 3.0 + to).unit())
    cut.push((from + to * 3.0).unit())
  }

  cut
}

// A place is inside if the outline winds around it, so a stroke that overshoots its start, or goes
// round twice, leaves no hole.
pub fn Outline.contains(self, spot: Vector) -> Bool { @turns_around(spot) != 0 }

// Counterclockwise turns, as seen from outside the head, are positive.
pub fn Outline.turns_around(self, spot: Vector) -> Int {
  here = scalp.flatten(spot)
  var winding = 0, from = @corners[@corners.size - 1].point() - here
  for corner in @corners {
    to = corner.point() - here
    side = from.x * to.y - from.y * to.x
    if from.y <= 0.0 < to.y and side > 0.0 { winding += 1 }
    if to.y <= 0.0 < from.y and side < 0.0 { winding -= 1 }
    from = to
  }

  winding
}

// The outline on the scalp, in steps that are short enough to draw as straight lines.
pub fn Outline.path(self) -> List<Vector> {
  loop_straight_on_map(@corners.map(corner => corner.point()))
}

// The loop on the scalp that joins these corners by sides that are straight on the flat map.
pub fn loop_straight_on_map(corners: [Point]) -> List<Vector> {
  scalp.along_sides(corners, 3.0).map(point => scalp.unflatten(point))
}

// Roughly the middle of the outline, which is where to look to see it.
pub fn Outline.middle(self) -> Vector {
  var sum = Point {}
  for corner in @corners { sum = sum + corner.point() }
  scalp.unflatten(sum * (1.0 / F64(@corners.size)))
}

// The spots that stand for the area inside any of these outlines. An overlap counts once.
pub fn spots_in(outlines: [Outline]) -> List<Vector> {
  scalp.spots().filter(spot => outlines.any(outline => outline.contains(spot)))
}

pub fn Outline.mirrored(self) -> Outline {
  Outline { corners: @corners.map(corner => Corner { ..corner, x: -corner.x }) }
}

// Regions that studies often target. They're rough guides on the scalp, and not an atlas.
pub table Preset | label: Str              | corners: Str {
  prefrontal     | "Prefrontal"            | "AF7 Fp1 Fpz Fp2 AF8 F6 F4 Fz F3 F5"
  left_motor     | "Left motor"            | "FC5 FC3 FC1 C1 CP1 CP3 CP5 C5"
  right_motor    | "Right motor"           | "FC6 FC4 FC2 C2 CP2 CP4 CP6 C6"
  left_frontal   | "Left inferior frontal" | "F7 F5 F3 FC3 FC5 FT7"
  left_temporal  | "Left temporal"         | "FT7 FC5 C5 CP5 P5 P7 TP7 T7"
  right_temporal | "Right temporal"        | "FT8 FC6 C6 CP6 P6 P8 TP8 T8"
  parietal       | "Parietal"              | "CP3 CPz CP4 P4 PO4 POz PO3 P3"
  visual         | "Visual"                | "PO7 PO3 POz PO4 PO8 POO10h OI2h OI1h POO9h"
}

pub fn Preset.outline(self) -> Outline { Outline.rounded_inside(@corners) }
