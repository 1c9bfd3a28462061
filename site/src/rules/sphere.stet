// The head is modeled as a sphere of radius 1, and a place on the scalp is a vector from its
// center. x points to the right ear, y to the nose and z to the top of the head.

pub data Vector { x: F64 = 0.0, y: F64 = 0.0, z: F64 = 0.0 }
pub Vector is vector

pub fn Vector.dot(self, other: Vector) -> F64 { @x * other.x + @y * other.y + @z * other.z }
pub fn Vector.length(self) -> F64 { @dot(self).sqrt() }
pub fn Vector.unit(self) -> Vector { self * (1.0 / @length()) }

pub fn Vector.cross(self, other: Vector) -> Vector {
  Vector {
    x: @y * other.z - @z * other.y,
    y: @z * other.x - @x * other.z,
    z: @x * other.y - @y * other.x,
  }
}

// The place that's `down` degrees from the top of the head, and `around` degrees from the nose
// toward the right ear.
pub fn place(down: F64, around: F64) -> Vector {
  (polar, azimuth) = (down.to_radians(), around.to_radians())
  Vector { x: polar.sin() * azimuth.sin(), y: polar.sin() * azimuth.cos(), z: polar.cos() }
}

pub fn Vector.degrees_down(self) -> F64 { @x.hypot(@y).atan2(@z).to_degrees() }
pub fn Vector.degrees_around(self) -> F64 { @x.atan2(@y).to_degrees() }

// The angle, in radians, of the shortest path over the scalp. Unlike the arc cosine of the dot
// product, this stays accurate for places that are very close together.
pub fn angle_between(a: Vector, b: Vector) -> F64 { a.cross(b).length().atan2(a.dot(b)) }

// The place halfway along the shortest path between two places that aren't opposite each other.
pub fn midpoint(a: Vector, b: Vector) -> Vector { (a + b).unit() }
