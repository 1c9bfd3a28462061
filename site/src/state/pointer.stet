// What presses, drags and the wheel do on the picture.
import extra/gestures
import ../drawing/camera { picture_size }
import ../rules/holders { Holder }
import ../rules/scalp { Point }
import ./editor
import ./panels
import ./viewpoint
import ./workspace

// How far from a holder a press or a drop may be, in the picture's units.
const snap_distance = 22.0
const landing_distance = 50.0

pub type Gesture = idle | turning | carrying(from: Holder, to: Holder) | outlining(List<Point>)

var pointers = gestures.Pointers.new()
pub var gesture = Gesture.idle
pub var hovered: Holder? = none

// A release is never heard if the picture has gone, or if another window has the focus.
task let_go {
  restart on panels.screen

  loop {
    @pointers = gestures.Pointers.new()
    @gesture = :idle
    @hovered = none
    await Window.wait_for(["blur"])
  }
}

// The square picture is centered in its element, and fits the shorter side.
fn units_per_pixel(event: PointerEvent) -> F64 {
  picture_size / max(1.0, min(event.width, event.height))
}

fn in_picture(event: PointerEvent, x: F64, y: F64) -> Point {
  Point { x: x - event.width / 2.0, y: y - event.height / 2.0 } * units_per_pixel(event)
}

fn holder_under(event: PointerEvent) -> Holder? {
  viewpoint.camera.holder_at(in_picture(event, event.x, event.y), holders.all, snap_distance)
}

fn follow(event: PointerEvent, motion: gestures.Motion) {
  viewpoint.drag(Point { x: motion.dx, y: motion.dy } * units_per_pixel(event))
  viewpoint.zoom_by(motion.scale, fixed: in_picture(event, motion.x, motion.y))
}

pub fn press(event: PointerEvent) {
  if event.button != 0 { return }
  @pointers.press(event)
  @hovered = none

  // A second finger makes a pinch of whatever the first was doing.
  @gesture = if @pointers.count() > 1 { :turning } else { gesture_for(event) }
}

fn gesture_for(event: PointerEvent) -> Gesture {
  point = in_picture(event, event.x, event.y)
  if editor.tool == :outline and viewpoint.camera.is_on_head(point) { return :outlining([point]) }

  match holder_under(event) {
    some(holder) if not workspace.plan.layout.is_free(holder) => :carrying(from: holder, to: holder)
    else => :turning
  }
}

pub fn move(event: PointerEvent) {
  if @pointers.count() == 0 { @hovered = holder_under(event) }
  motion = @pointers.move(event) else return
  match copy @gesture {
    :turning => follow(event, motion)
    :carrying(from, _) => @gesture = :carrying(from: from, to: landing(event, from))
    :outlining(stroke) => @gesture = :outlining(stroke + [in_picture(event, event.x, event.y)])
    :idle => {}
  }
}

// A sensor snaps to the nearest free holder. Dragged off the cap, it goes back where it came from.
fn landing(event: PointerEvent, from: Holder) -> Holder {
  open = holders.all.filter(holder => holder == from or workspace.plan.layout.is_free(holder))
  viewpoint.camera.holder_at(in_picture(event, event.x, event.y), open, landing_distance) else from
}

pub fn lift(event: PointerEvent) {
  is_tap = @pointers.lift(event)
  ended = copy @gesture
  if @pointers.count() == 0 { @gesture = :idle }
  match ended {
    :idle => {}
    _ if is_tap => tap(event)
    :carrying(from, to) => editor.move(from, to)
    :outlining(stroke) => editor.close_outline(viewpoint.camera.loop_under(stroke))
    :turning => {}
  }
}

fn tap(event: PointerEvent) {
  if holder_under(event) is some(holder) { editor.use_tool(holder) } else { editor.select(none) }
}

// Drops whatever the pointer is doing, and changes nothing.
pub fn abandon() { @gesture = :idle }

pub fn cancel(event: PointerEvent) {
  @pointers.cancel(event)
  abandon()
}

pub fn leave() { @hovered = none }

pub fn wheel(event: PointerEvent) {
  event.prevent_default()

  // The head has to hold still under a stroke.
  if @gesture is :outlining(_) { return }
  @hovered = none
  follow(event, gestures.wheel(event, always_zooms: true))
}
