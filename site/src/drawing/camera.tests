import ../rules/holders { called }
import ../rules/regions { Outline }
import ../samples

const from_the_front = Camera { down: 90.0, around: 0.0 }
const flat = Camera { projection: :map }

test "seen from the front, the left of the head is on the viewer's right and the back is hidden" {
  expect from_the_front.see_holder(called("F3")).at.x > 0.0
  expect from_the_front.see_holder(called("Fz")).at.y
    < from_the_front.see_holder(called("Fpz")).at.y
  expect not from_the_front.see_holder(called("Oz")).is_in_view()
}

test "on the map, the nose is up and the left of the head is on the left" {
  expect flat.see_holder(called("C3")).at.x < 0.0 and flat.see_holder(called("Fz")).at.y < 0.0
}

test "a point leads back to the place that's drawn there" {
  var camera = each(Camera {}, from_the_front, flat)
  camera.zoom_by(each(1.0, 2.5), Point { x: 90.0, y: -30.0 })
  for holder in holders.all {
    seen = camera.see_holder(holder)
    if not seen.is_in_view() { continue }
    expect (camera.spot_at(seen.at) - holders.position(holder)).length() < 1e-6
    expect camera.holder_at(seen.at, holders.all, 5.0) == holder
  }
}

test "a holder behind the head can't be picked through it" {
  behind = from_the_front.see_holder(called("Oz")).at
  expect from_the_front.holder_at(behind, holders.all, 5.0) == called("Fpz")
  expect from_the_front.holder_at(Point { x: 399.0, y: 399.0 }, holders.all, 20.0) is none
}

test "the arrow keys can reach every holder on the map" {
  var reached: List<Holder> = [called("Cz")], next = 0
  while next < reached.size {
    for way in [Point { x: 1.0 }, Point { x: -1.0 }, Point { y: 1.0 }, Point { y: -1.0 }] {
      holder = flat.holder_toward(reached[next], way, holders.all) else continue
      if not reached.has(holder) { reached.push(holder) }
    }

    next += 1
  }

  expect reached.size == holders.count
}

test "the head follows a drag" {
  var camera = from_the_front
  camera.drag(Point { x: 50.0, y: 30.0 })
  moved = camera.see_holder(called("Fpz")).at - from_the_front.see_holder(called("Fpz")).at
  expect moved.x.is_near(50.0, 1.0) and moved.y.is_near(30.0, 1.0)
}

test "any holder can be brought into view" {
  var camera = Camera { projection: each(Projection.all), zoom: each(1.0, most_zoom) }
  for holder in holders.all {
    camera.bring_into_view(holders.position(holder))
    seen = camera.see_holder(holder)
    expect seen.is_in_view() and max(seen.at.x.abs(), seen.at.y.abs()) < picture_size / 2.0
  }
}

type Down = Int where 0 <= it <= 110
type Around = Int where -180 <= it <= 180

test "a stroke's loop holds what the stroke goes around, however the head is turned and zoomed" (
  seed: Int,
  projection: Projection,
  down: Down,
  around: Around,
  is_zoomed: Bool,
) {
  zoom = if is_zoomed { 2.0 } else { 1.0 }
  camera = Camera { projection, down: F64(down), around: F64(around), zoom }
  stroke = samples.stroke_from(seed)
  outline = Outline.around(camera.loop_under(stroke)) else return
  for holder in holders.all {
    if samples.is_lassoed(camera.see_holder(holder), stroke) is some(is_inside) {
      expect outline.contains(holders.position(holder)) == is_inside
    }
  }
}
