import ./holders { called }

fn labels(layout: Layout, pairs: [Pair]) -> Text { pairs.map(pair => pair.label(layout)).join(" ") }

// Along the line from ear to ear, neighbors are a sixteenth of the circumference apart, which is 35
// mm on a 56 cm head.
const across = Layout.of("C3 Cz", "C1 C2 C6")

test "channels are in the order of their sources, and then their detectors" {
  expect labels(across, find(across, Limits {}, 56)) == "S1–D1 S2–D1 S2–D2"
  expect idle(across, find(across, Limits {}, 56))
    == [Sensor { kind: :detector, holder: called("C6") }]
}

test "two sensors of one kind make no channel" {
  expect find(Layout.of("C3 C1", "C2 C4"), Limits {}, 56).is_empty()
  expect find(Layout(), Limits {}, 56).is_empty()
}

test "both limits are inclusive" {
  expect find(across, Limits { shortest: 35, longest: 35 }, 56).size == 3
  expect find(across, Limits { shortest: 36, longest: 40 }, 56).is_empty()
  expect find(across, Limits { shortest: 25, longest: 34 }, 56).is_empty()
}

test "a pair that suits a large cap can be too close on a small one" {
  // These are a twentieth of the circumference apart, which is 25 mm at 50 cm.
  forehead = Layout.of("Fpz", "Fp1")
  pair = Pair { source: called("Fpz"), detector: called("Fp1") }
  expect usable_sizes(pair, Limits {}) == [50, 52, 54, 56, 58, 60]
  expect too_close(forehead, Limits {}, 48) == [pair] and find(forehead, Limits {}, 48).is_empty()
  expect too_close(forehead, Limits {}, 50).is_empty() and find(forehead, Limits {}, 50) == [pair]
}

test "a pair that's usable at neither end of a study, but between them, is a channel" {
  // It's 32.5, 33.8, 35.0, 36.3 and 37.5 mm long.
  layout = Layout.of("C3", "C1")
  sizes: List<CapSize> = [52, 54, 56, 58, 60]
  expect labels(layout, numbered(layout, Limits { shortest: 33, longest: 35 }, sizes)) == "S1–D1"
  expect on_every_cap(layout, Limits { shortest: 33, longest: 35 }, sizes).is_empty()

  // It passes 33 mm between two caps, so it's usable on none.
  expect numbered(layout, Limits { shortest: 33, longest: 33 }, sizes).is_empty()
}
