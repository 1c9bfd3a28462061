// What presses, drags and the wheel do on the picture.
import extra/gestures
import ../drawing/camera { picture_size }
import ../rules/holders { Holder }
import ../rules/scalp { Point }
import ./editor
import ./viewpoint

// How far from a holder a press may be, in the picture's units.
const snap_distance = 22.0

var pointers = gestures.Pointers.new()

// The square picture is centered in its element, and fits the shorter side.
fn units_per_pixel(event: PointerEvent) -> F64 {
  picture_size / max(1.0, min(event.width, event.height))
}

fn in_picture(event: PointerEvent, x: F64, y: F64) -> Point {
  Point { x: x - event.width / 2.0, y: y - event.height / 2.0 } * units_per_pixel(event)
}

fn holder_under(event: PointerEvent) -> Holder? {
  viewpoint.camera.holder_at(in_picture(event, event.x, event.y), holders.all, snap_distance)
}

fn follow(event: PointerEvent, motion: gestures.Motion) {
  viewpoint.drag(Point { x: motion.dx, y: motion.dy } * units_per_pixel(event))
  viewpoint.zoom_by(motion.scale, fixed: in_picture(event, motion.x, motion.y))
}

pub fn press(event: PointerEvent) {
  if event.button == 0 { @pointers.press(event) }
}

pub fn move(event: PointerEvent) {
  if @pointers.move(event) is some(motion) { follow(event, motion) }
}

pub fn lift(event: PointerEvent) {
  if not @pointers.lift(event) { return }
  if holder_under(event) is some(holder) { editor.use_tool(holder) } else { editor.select(none) }
}

pub fn cancel(event: PointerEvent) { @pointers.cancel(event) }

pub fn wheel(event: PointerEvent) {
  event.prevent_default()
  follow(event, gestures.wheel(event, always_zooms: true))
}
