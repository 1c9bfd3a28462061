// Where the head is seen from.
import ../drawing/camera { Camera }
import ../rules/scalp { Point }
import ../rules/sphere { Vector }
import ./findings

pub const zoom_step = 1.5

var pose = Camera {}

pub live camera = Camera { ..@pose, circumference: findings.size }

// The small picture in the corner shows whichever projection the large one doesn't.
pub live inset = Camera { projection: if @pose.projection == :head { :map } else { :head } }

pub table Side | label: Str | down: F64 | around: F64 {
  top          | "Top"      | 0.0       | 180.0
  front        | "Front"    | 78.0      | 0.0
  left         | "Left"     | 72.0      | -90.0
  right        | "Right"    | 72.0      | 90.0
  back         | "Back"     | 78.0      | 180.0
}

pub fn look_from(side: Side) { @pose = Camera { down: side.down, around: side.around } }

pub fn swap_projection() {
  @pose = Camera { projection: @inset.projection, down: @pose.down, around: @pose.around }
}

fn adjust(change: fn(edit Camera)) {
  var moved = copy @camera
  change(edit moved)
  @pose = moved
}

pub fn drag(by: Point) { adjust(it => it.drag(by)) }

pub fn zoom_by(factor: F64, fixed: Point = Point {}) {
  adjust(it => it.zoom_by(factor, fixed: fixed))
}

pub fn bring_into_view(spot: Vector) { adjust(it => it.bring_into_view(spot)) }
pub fn face(spot: Vector) { adjust(it => it.face(spot)) }
