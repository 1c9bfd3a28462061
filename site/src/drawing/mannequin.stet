// The face, ears and neck, which are only there to show which way the head is turned. Each part is
// the outline around a few balls, so it looks right from any side.
import math { tau }
import ../rules/scalp { Point }
import ../rules/sphere { Vector }
import ./camera { Camera }
import ./shapes

data Ball { x: F64 = 0.0, y: F64, z: F64, radius: F64 }

pub fn skull(camera: Camera) -> Text {
  wrapped(camera, [
    Ball { y: 0.0, z: 0.0, radius: 0.998 },
    Ball { y: 0.13, z: -0.3, radius: 0.87 },
    Ball { y: 0.26, z: -0.56, radius: 0.71 },
    Ball { y: 0.42, z: -0.8, radius: 0.5 },
  ])
}

pub fn neck(camera: Camera) -> Text {
  wrapped(camera, [
    Ball { y: -0.05, z: -0.7, radius: 0.48 },
    Ball { y: -0.16, z: -1.35, radius: 0.5 },
  ])
}

// A part that sticks out. It's drawn over the skull if it faces the viewer, and otherwise under it.
pub data Feature { path: Text, is_in_front: Bool }

pub fn features(camera: Camera) -> List<Feature> {
  nose = wrapped(camera, [
    Ball { y: 0.95, z: -0.46, radius: 0.03 },
    Ball { y: 1.03, z: -0.64, radius: 0.06 },
    Ball { x: 0.06, y: 0.96, z: -0.67, radius: 0.05 },
    Ball { x: -0.06, y: 0.96, z: -0.67, radius: 0.05 },
  ])

  [Feature { path: nose, is_in_front: camera.eye().y > 0.3 }, ear(camera, 1.0), ear(camera, -1.0)]
}

fn ear(camera: Camera, side: F64) -> Feature {
  path = wrapped(camera, [
    Ball { x: side * 0.9, y: -0.03, z: -0.56, radius: 0.115 },
    Ball { x: side * 0.84, y: 0.02, z: -0.7, radius: 0.08 },
  ])

  Feature { path, is_in_front: camera.eye().dot(Vector { x: side, z: -0.4 }) > 0.1 }
}

// Two closed eyes and a smile.
pub fn expression(camera: Camera) -> Text {
  strokes = [
    smile(Vector { z: -0.02 }, 1.0, 111.0, 23.0, 10.0),
    smile(Vector { z: -0.02 }, 1.0, 111.0, -23.0, 10.0),
    smile(Vector { y: 0.26, z: -0.56 }, 0.71, 115.0, 0.0, 15.0),
  ]

  strokes
    .map(stroke => {
      facing = stroke.filter(((_, normal)) => normal.dot(camera.eye()) > 0.05)
      points = facing.map(((spot, _)) => camera.see(spot).at.written())
      if points.is_empty() { "" } else { "M{points.join("L")}" }
    })
    .join("")
}

// A curve that sags in its middle, on the surface of a ball. Each point comes with its normal.
fn smile(
  center: Vector,
  radius: F64,
  down: F64,
  around: F64,
  half_width: F64,
) -> List<(Vector, Vector)> {
  List.filled_by(13, step => {
    along = F64(step) / 6.0 - 1.0
    normal =
      sphere.place(down + half_width * 0.3 * (1.0 - along * along), around + half_width * along)
    (center + normal * radius, normal)
  })
}

// In each direction, the outline touches whichever ball reaches farthest that way.
fn wrapped(camera: Camera, balls: [Ball]) -> Text {
  circles = balls.map(ball => {
    (camera.see(Vector { x: ball.x, y: ball.y, z: ball.z }).at, ball.radius * camera.head_radius())
  })

  shapes.polygon(List.filled_by(90, step => {
    way = Point { x: (F64(step) * tau / 90.0).cos(), y: (F64(step) * tau / 90.0).sin() }
    rims = circles.map(((center, radius)) => center + way * radius)
    rims.max_by(rim => rim.x * way.x + rim.y * way.y) else panic("a part has at least one ball")
  }))
}

// On the flat map, the nose and the ears peek out from under the cap, as is usual in such diagrams.
pub fn map_features(camera: Camera) -> Text {
  nose = [(96.0, -8.0), (112.0, -0.8), (112.0, 0.8), (96.0, 8.0)]
  nose_path =
    shapes.polygon(nose.map(((down, around)) => camera.see(sphere.place(down, around)).at))
  nose_path + map_ear(camera, 1.0) + map_ear(camera, -1.0)
}

fn map_ear(camera: Camera, side: F64) -> Text {
  shapes.polygon(List.filled_by(32, step => {
    turn = F64(step) * tau / 32.0
    camera.see(scalp.unflatten(Point {
      x: side * (114.0 + 9.0 * turn.cos()),
      y: 2.0 + 18.0 * turn.sin(),
    })).at
  }))
}
