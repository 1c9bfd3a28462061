test "the nose, the right ear and the top of the head are on the three axes" {
  expect (place(90.0, 0.0) - Vector { y: 1.0 }).length() < 1e-12
  expect (place(90.0, 90.0) - Vector { x: 1.0 }).length() < 1e-12
  expect (place(0.0, 0.0) - Vector { z: 1.0 }).length() < 1e-12
}

test "a place gives back the angles that it was made from" {
  somewhere = place(110.0, -135.0)
  expect somewhere.degrees_down().is_near(110.0, 1e-9)
  expect somewhere.degrees_around().is_near(-135.0, 1e-9)
}

test "the midpoint of a path lies on the scalp, halfway along it" {
  (from, to) = (place(20.0, 40.0), place(80.0, 40.0))
  expect angle_between(from, to).to_degrees().is_near(60.0, 1e-9)
  expect (midpoint(from, to) - place(50.0, 40.0)).length() < 1e-12
}
