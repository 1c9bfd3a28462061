import ./sphere { place }

fn at(name: Str) -> Vector { holders.position(holders.called(name)) }

// A circle around the top of the head, drawn in this many points and going round this many times.
fn circle(down: F64, points: Int = 90, turns: F64 = 1.0) -> List<Vector> {
  List.filled_by(points, i => place(down, F64(i) * 360.0 * turns / F64(points)))
}

fn drawn(path: [Vector]) -> Outline { Outline.around(path) else panic("this has an inside") }

test "an outline holds what it goes around, whichever way and however often it goes" {
  outline = drawn(circle(30.0, turns: each(1.0, -1.0, 1.3, 2.0)))
  expect outline.contains(at("Cz")) and outline.contains(at("C1"))
  expect not outline.contains(at("C3")) and not outline.contains(at("Oz"))
}

test "a dot, a line and a speck are no outline" {
  expect Outline.around([]) is none
  expect Outline.around([at("C3"), at("C4")]) is none
  expect Outline.around([at("C3"), at("Cz"), at("C4")]) is none
  expect Outline.around(circle(1.0)) is none
}

test "a very long stroke is thinned, and keeps its shape" {
  outline = drawn(circle(30.0, points: each(400, 401, 5000)))
  expect outline.contains(place(29.0, 77.0)) and not outline.contains(place(31.0, 77.0))
}

test "a stroke that leaves the cap follows its edge" {
  outline = drawn(circle(160.0))
  expect holders.all.all(holder => outline.contains(holders.position(holder)))
  expect not outline.contains(place(110.0, 0.0))
}

test "the ready-made regions lie over their landmarks" {
  expect Preset.left_motor.outline().contains(at("C3"))
  expect not Preset.left_motor.outline().contains(at("C4"))
  expect Preset.left_motor.outline().mirrored() == Preset.right_motor.outline()
  expect Preset.left_temporal.outline().mirrored() == Preset.right_temporal.outline()
  expect Preset.left_temporal.outline().contains(at("TTP7h"))
  expect Preset.left_frontal.outline().contains(at("FFC5h"))
  expect Preset.prefrontal.outline().contains(at("AFz"))
  expect Preset.parietal.outline().contains(at("Pz"))
  expect Preset.visual.outline().contains(at("Oz"))
}
