import ../rules/holders { called }
import ../rules/sphere { place }

const flat = Camera { projection: :map }
const from_the_front = Camera { down: 90.0, around: 0.0 }

test "a link runs from its source to its detector" {
  // On the map, 22.5 degrees are 65.25 units.
  path = link(flat, Pair { source: called("C2"), detector: called("C4") })
  expect path.starts_with("M65.") and path.contains("L130.5 ")
}

test "nothing is drawn of what's behind the head" {
  expect link(from_the_front, Pair { source: called("Oz"), detector: called("O1") }) == ""
  expect patch(from_the_front, place(90.0, 180.0), 0.3) == ""
  expect dots(from_the_front, [place(90.0, 180.0), place(90.0, 0.0)]) == "M0.0 -40.0h0"
}

test "a line that goes behind the head and comes back is drawn in two pieces" {
  path = [0.0, 45.0, 135.0, 225.0, 315.0, 350.0].map(around => place(90.0, around))
  expect line(from_the_front, path).split('M').list().size == 3
}

test "a circle keeps its distance from its center" {
  center = each(place(0.0, 0.0), place(70.0, 130.0))
  expect circle(center, 0.4).all(spot => sphere.angle_between(spot, center).is_near(0.4, 1e-9))
}

test "a patch that wraps around the far pole is turned inside out" {
  low = holders.position(called("Iz"))
  expect patch(flat, low, 1.4).ends_with(disc(flat))
  expect not patch(flat, low, 1.0).ends_with(disc(flat))
}
