import ../model

fn between(names: Str, size: CapSize) -> Text {
  pair = holders.listed(names)
  millimeters(distance(pair[0], pair[1], size))
}

test "a distance follows the curve, and doesn't cut through the head" {
  // A straight line from ear to ear would be 178.3 mm.
  expect between("T7 T8", 56) == "280.0"
  expect between("Fpz Oz", 60) == "300.0"
  expect between("Cz C1", 56) == "35.0"
  expect between("Fp1 Fpz", 56) == "28.0"
  expect between("Fp1 Fpz", 44) == "22.0"
  expect between("Cz Cz", 56) == "0.0"
}

test "the lowest holders are 10% of the way from the nasion to the inion below the equator" {
  // That way is 350 mm long on a 56 cm head, and its middle is at Cz.
  expect between(each("P7 P9", "PO7 PO9", "O1 I1", "Oz Iz", "O2 I2", "PO8 PO10", "P8 P10"), 56)
    == "35.0"

  expect between("Cz Iz", 56) == "175.0"
}

test "every distance at every size is the one that the reference positions give" {
  size = each(sizes)
  for a in holders.all {
    for b in holders.all {
      expect distance(a, b, size) == model.length(model.sites[a], model.sites[b], size)
    }
  }
}

// "Usable at" and "Groups safe at" give only the ends of a range, so both count on this.
test "no pair is shorter on a larger cap" {
  step = each(1..sizes.size)
  for a in holders.all {
    expect holders.all.all(b => distance(a, b, sizes[step - 1]) <= distance(a, b, sizes[step]))
  }
}

test "a distance agrees with a tape laid over the scalp" (a: Holder, b: Holder, size: CapSize) {
  (from, to) = (holders.position(a), holders.position(b))
  if (from + to).length() < 1e-6 { return }  // A tape between opposite points has no one path.

  steps = 4000
  var tape = 0.0, last = from
  for step in 1..=steps {
    next = (from + (to - from) * (F64(step) / F64(steps))).unit()
    tape += (next - last).length() * F64(size) * 100.0 / tau
    last = next
  }

  expect (F64(distance(a, b, size)) - tape).abs() <= 0.51
  expect distance(a, b, size) == distance(b, a, size)
}

test "a pair is as long as its mirror image, even where its length is a tie to round" {
  size = each(sizes)
  expect between("C3 C1", 58) == "36.3"
  opposites = holders.all.map(holder => holders.opposite(holder))
  for a in holders.all {
    expect holders.all.all(b => distance(a, b, size) == distance(opposites[a], opposites[b], size))
  }
}
