fn grouped(layout: Layout, limits: Limits = Limits {}, size: CapSize = 56) -> List<Text> {
  found = groups(layout, limits, size)
  found.map(group => group.map(source => layout.label_at(source)).join(" ")).sorted()
}

test "sources that share a detector take turns, and distant ones flash together" {
  expect grouped(Layout.of("C3 Cz", "C1")) == ["S1", "S2"]
  expect grouped(Layout.of("C3 C4", "C1 C2")) == ["S1 S2"]
  expect grouped(Layout.of("C3 C1", "")) == ["S1 S2"]
  expect grouped(Layout.of("", "C1")).is_empty()
}

test "a source that's too close for a channel still reaches the detector" {
  layout = Layout.of("C3 FCC1h", "C1")
  limits = Limits { shortest: 30 }
  expect channels.find(layout, limits, 56).size == 1
  expect grouped(layout, limits) == ["S1", "S2"]
}

test "stray light reaches farther on a smaller cap" {
  // C2 is an eighth of the circumference from C1, which is 60 mm at 48 cm.
  layout = Layout.of("C3 C2", "C1")
  expect grouped(layout, size: 48) == ["S1", "S2"]
  expect grouped(layout, size: 50) == ["S1 S2"]
}

test "a chain of sources needs two groups, however it's numbered" {
  // Taking these in the order of their numbers would make three.
  layout = Layout.of("T7 C4 C3 Cz", "C5 C1 C2")
  expect grouped(layout) == ["S1 S4", "S2 S3"]
  expect fewest_possible(layout, Limits {}, 56) == 2
}

test "no group is empty, and none lists a source twice" (
  sensors: List<Sensor>,
  limits: Limits,
  size: CapSize,
) {
  var layout = Layout()
  for sensor in sensors {
    layout.place(sensor) catch _ {}
  }

  found = groups(layout, limits, size)
  expect found.all(group => not group.is_empty())
  expect found.sum(group => group.size) == layout.holders_of(:source).size
  expect found.size >= fewest_possible(layout, limits, size)
}
