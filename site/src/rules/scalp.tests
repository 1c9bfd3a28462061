import math { pi }
import ./holders

test "every holder is on the cap, clear of its edge" {
  spot = holders.position(each(holders.all))
  expect spot.degrees_down() + 6.0 < edge(spot.degrees_around())
}

test "the flat map has the nose at +y and the right ear at +x, and loses nothing" {
  expect (flatten(place(90.0, 0.0)) - Point { y: 90.0 }).length() < 1e-9
  expect (flatten(place(45.0, 90.0)) - Point { x: 45.0 }).length() < 1e-9
  expect spots().all(spot => (unflatten(flatten(spot)) - spot).length() < 1e-9)
}

test "counting the spots above the equator gives the area of half a sphere" {
  expect area(spots().count(spot => spot.z > 0.0), 56).is_near(56.0 * 56.0 / (2.0 * pi), 2.0)
}

test "a place on the face is brought up to the brow" {
  expect (onto_cap(place(140.0, 0.0)) - place(99.0, 0.0)).length() < 1e-9
  expect onto_cap(place(115.0, 180.0)) == place(115.0, 180.0)
}
