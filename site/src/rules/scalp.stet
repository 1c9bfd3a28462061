// The part of the head that the cap covers, and a flat map of it.
import ./sphere { Vector, place }

// How far the cap's edge is from the top of the head, in degrees. It clears the brow and the ears,
// and comes down lowest at the back.
pub fn edge(around: F64) -> F64 {
  part = min(around.abs() / 148.0, 1.0)
  99.0 + 22.5 * part * part * (3.0 - 2.0 * part)
}

// It runs clockwise, as seen from above.
pub fn hem() -> List<Vector> {
  List.filled_by(120, step => {
    around = F64(step) * 3.0 - 180.0
    place(edge(around), around)
  })
}

pub fn is_on_cap(spot: Vector) -> Bool { spot.degrees_down() <= edge(spot.degrees_around()) }

// A place that's off the cap is brought straight up to its edge.
pub fn onto_cap(spot: Vector) -> Vector {
  around = spot.degrees_around()
  if is_on_cap(spot) { spot } else { place(edge(around), around) }
}

// A point on the flat map, which shows the head from above with the nose toward +y. Its distance
// from the middle is the number of degrees from the top of the head.
pub data Point { x: F64 = 0.0, y: F64 = 0.0 }
pub Point is vector

pub fn Point.length(self) -> F64 { @x.hypot(@y) }

// As a point is written in an SVG path.
pub fn Point.written(self) -> Text { "{@x.to_fixed(1)} {@y.to_fixed(1)}" }

// Points along the sides of a polygon, about `spacing` apart or less.
pub fn along_sides(corners: [Point], spacing: F64) -> List<Point> {
  var points = List<Point>()
  for i, from in corners {
    side = corners[(i + 1) % corners.size] - from
    steps = (side.length() / spacing).ceil().to_int_clamped(1, 200)
    for step in 0..steps { points.push(from + side * (F64(step) / F64(steps))) }
  }

  points
}

pub fn flatten(spot: Vector) -> Point {
  around = spot.x.atan2(spot.y)
  Point { x: around.sin(), y: around.cos() } * spot.degrees_down()
}

pub fn unflatten(point: Point) -> Vector {
  place(min(point.length(), 179.0), point.x.atan2(point.y).to_degrees())
}

// Areas are measured by counting spots that are this many degrees apart, or about 5 mm.
pub const spot_spacing = 3.0

// Spots that are spread evenly over the cap, in rings, and the same on its left and its right.
pub fn spots() -> List<Vector> {
  var found = List<Vector>()
  for ring in 0..41 {
    down = (F64(ring) + 0.5) * spot_spacing
    per_side = (180.0 / spot_spacing * down.to_radians().sin()).round().to_int_clamped(1, 60)
    for step in -per_side..per_side {
      around = (F64(step) + 0.5) * 180.0 / F64(per_side)
      if down <= edge(around) { found.push(place(down, around)) }
    }
  }

  found
}

// The area that some spots stand for, in square centimeters, on a head of this circumference.
pub fn area(spot_count: Int, circumference: Int) -> F64 {
  side = F64(circumference) * spot_spacing / 360.0
  F64(spot_count) * side * side
}
