// Where each place on the head is drawn, either on a head that turns or on the flat map.
import ../rules/holders { Holder }
import ../rules/regions
import ../rules/scalp { Point }
import ../rules/sphere { Vector }

// The picture is a square of this size with (0, 0) in its middle, and y pointing down.
pub const picture_size = 800.0

pub const most_zoom = 4.0

const map_units_per_degree = 2.9

// The map stops a little beyond the cap, and what's farther down counts as behind it.
const map_degrees = 128.0

// The head sits a little high, to leave room for the chin.
const head_center = Point { y: -40.0 }

pub table Projection | label: Str {
  head               | "3D head"
  map                | "Flat map"
}

// `down` and `around` say which place on the head faces the viewer, and `pan` moves the flat map.
pub data Camera {
  projection: Projection = :head,
  down: F64 = 60.0,
  around: F64 = 62.0,
  zoom: F64 = 1.0,
  pan: Point = Point {},
  circumference: Int = 56,
}

// `depth` is 1 for a place that faces the viewer, 0 on the head's rim, and negative behind it.
pub data Seen { at: Point, depth: F64 }

// Holders that are this close to the rim are too squashed to draw or to pick.
pub fn Seen.is_in_view(self) -> Bool { @depth > 0.08 }

pub fn Camera.center(self) -> Point {
  if @projection == :head { head_center } else { @pan }
}

// The head shrinks with the cap size, though less than in life, so that a small one is easy to work
// on.
pub fn Camera.head_radius(self) -> F64 { (140.0 + F64(@circumference) * 3.2) * @zoom }

pub fn Camera.rim_radius(self) -> F64 {
  if @projection == :head { @head_radius() } else { map_degrees * map_units_per_degree * @zoom }
}

// The place that's opposite the one in the middle of the picture.
pub fn Camera.far_pole(self) -> Vector {
  if @projection == :head { @eye() * -1.0 } else { Vector { z: -1.0 } }
}

pub fn Camera.eye(self) -> Vector { sphere.place(@down, @around) }
fn Camera.rightward(self) -> Vector { sphere.place(90.0, @around - 90.0) }
fn Camera.upward(self) -> Vector { sphere.place(@down - 90.0, @around) }

pub fn Camera.see(self, spot: Vector) -> Seen {
  if @projection == :map {
    depth = if spot.degrees_down() <= map_degrees { 1.0 } else { -1.0 }
    flat = scalp.flatten(spot) * (map_units_per_degree * @zoom)
    return Seen { at: @center() + Point { x: flat.x, y: -flat.y }, depth }
  }

  offset = Point { x: spot.dot(@rightward()), y: -spot.dot(@upward()) }
  Seen { at: @center() + offset * @head_radius(), depth: spot.dot(@eye()) }
}

pub fn Camera.see_holder(self, holder: Holder) -> Seen { @see(holders.position(holder)) }

// The place that's drawn at a point. A point beside the head gives the nearest place on its rim.
pub fn Camera.spot_at(self, point: Point) -> Vector {
  offset = point - @center()
  if @projection == :map {
    return scalp.unflatten(
      Point { x: offset.x, y: -offset.y } * (1.0 / (map_units_per_degree * @zoom))
    )
  }

  within = offset * (1.0 / max(offset.length(), @head_radius()))
  depth = max(0.0, 1.0 - within.x * within.x - within.y * within.y).sqrt()
  @rightward() * within.x - @upward() * within.y + @eye() * depth
}

// The loop on the cap that a stroke in the picture stands for. Its sides, and the one that closes
// it, are straight in the picture and not on the map, so they're followed in short steps.
pub fn Camera.loop_under(self, stroke: [Point]) -> List<Vector> {
  scalp.along_sides(stroke, 6.0).map(point => @cap_spot_at(point))
}

// The loop on the cap that picked corners stand for, whose sides depend on the view. On the head
// they take the shortest way. On the map they're straight, as an outline's own are, so the corners
// will do.
pub fn Camera.loop_for_picked(self, corners: [Holder]) -> List<Vector> {
  spots = corners.map(holder => holders.position(holder))
  if @projection == :map { spots } else { regions.shortest_loop(spots) }
}

// A point that's off the cap gives a place on the part of its edge that's in view. Going straight
// up wouldn't do: a stroke under the chin would come out behind the head, and turn its loop inside
// out.
fn Camera.cap_spot_at(self, point: Point) -> Vector {
  var outside = @spot_at(point)
  if @projection == :map or scalp.is_on_cap(outside) { return scalp.onto_cap(outside) }
  var inside = sphere.place(min(@down, 45.0), @around)
  for _ in 0..12 {
    middle = sphere.midpoint(inside, outside)
    if scalp.is_on_cap(middle) { inside = middle } else { outside = middle }
  }

  inside
}

// Whether a point is on the head, and not on the background.
pub fn Camera.is_on_head(self, point: Point) -> Bool {
  (point - @center()).length() <= @rim_radius()
}

// The nearest of these holders that's in view, if it's within `slack` of the point.
pub fn Camera.holder_at(self, point: Point, among: [Holder], slack: F64) -> Holder? {
  in_view = among.filter(holder => @see_holder(holder).is_in_view())
  nearest = try in_view.min_by(holder => (@see_holder(holder).at - point).length())
  if (@see_holder(nearest).at - point).length() <= slack * @zoom { nearest } else { none }
}

// The holder that an arrow key leads to: a near one, as straight ahead as possible.
pub fn Camera.holder_toward(self, from: Holder, direction: Point, among: [Holder]) -> Holder? {
  start = @see_holder(from).at
  var best: Holder? = none, least_cost = F64.infinity()
  for holder in among {
    seen = @see_holder(holder)
    step = seen.at - start
    ahead = step.x * direction.x + step.y * direction.y
    aside = (step.x * direction.y - step.y * direction.x).abs()
    cost = ahead + 2.0 * aside
    if holder != from and seen.is_in_view() and ahead > aside * 0.6 and cost < least_cost {
      (best, least_cost) = (holder, cost)
    }
  }

  best
}

// A drag turns the head, or slides the map.
pub fn Camera.drag(edit self, by: Point) {
  if @projection == :map { return @pan_to(@pan + by) }
  @around = (@around + (by.x / @head_radius()).to_degrees() + 180.0).floor_mod(360.0) - 180.0
  @down = (@down - (by.y / @head_radius()).to_degrees()).clamp(0.0, 110.0)
}

// On the map, what's at `fixed` stays there.
pub fn Camera.zoom_by(edit self, factor: F64, fixed: Point = Point {}) {
  zoom = (@zoom * factor).clamp(1.0, most_zoom)
  pan = fixed + (@pan - fixed) * (zoom / @zoom)
  @zoom = zoom
  @pan_to(pan)
}

// The map can't be slid out of sight.
fn Camera.pan_to(edit self, pan: Point) {
  room = (@zoom - 1.0) * picture_size / 2.0
  @pan = Point { x: pan.x.clamp(-room, room), y: pan.y.clamp(-room, room) }
}

// Brings a place to the front.
pub fn Camera.face(edit self, spot: Vector) {
  if @projection == :map { return @pan_to(@pan - @see(spot).at) }
  @down = spot.degrees_down().clamp(0.0, 110.0)
  if @down > 1.0 { @around = spot.degrees_around() }
}

// Moves only if the place is hard to see.
pub fn Camera.bring_into_view(edit self, spot: Vector) {
  seen = @see(spot)
  if seen.depth < 0.45 or max(seen.at.x.abs(), seen.at.y.abs()) > picture_size * 0.45 {
    @face(spot)
  }
}
