import ../model { Cap }
import ../samples { full_cap, twins_from }

fn grouped(
  layout: Layout,
  limits: Limits = Limits {},
  size: CapSize = 56,
  pairing: Pairing = :ignored,
) -> List<Text> {
  found = groups(layout, limits, size, pairing)
  found.map(group => group.map(source => layout.label_at(source)).join(" ")).sorted()
}

test "sources that share a detector take turns, and distant ones flash together" {
  expect grouped(Layout.of("C3 Cz", "C1")) == ["S1", "S2"]
  expect grouped(Layout.of("C3 C4", "C1 C2")) == ["S1 S2"]
  expect grouped(Layout.of("C3 C1", "")) == ["S1 S2"]
  expect grouped(Layout.of("", "C1")).is_empty()
}

test "a source that's too close for a channel still reaches the detector" {
  layout = Layout.of("C3 FCC1h", "C1")
  limits = Limits { shortest: 30 }
  expect channels.find(layout, limits, 56).size == 1
  expect grouped(layout, limits) == ["S1", "S2"]
}

test "stray light reaches farther on a smaller cap" {
  // C2 is an eighth of the circumference from C1, which is 60 mm at 48 cm.
  layout = Layout.of("C3 C2", "C1")
  expect grouped(layout, size: 48) == ["S1", "S2"]
  expect grouped(layout, size: 50) == ["S1 S2"]
}

test "a chain of sources needs two groups, however it's numbered" {
  // Taking these in the order of their numbers would make three.
  layout = Layout.of("T7 C4 C3 Cz", "C5 C1 C2")
  expect grouped(layout) == ["S1 S4", "S2 S3"]
  expect fewest_possible(layout, Limits {}, 56) == 2
}

test "no group is empty, and none lists a source twice" (
  sensors: List<Sensor>,
  limits: Limits,
  size: CapSize,
  pairing: Pairing,
) {
  var layout = Layout()
  for sensor in sensors {
    layout.place(sensor) catch _ {}
  }

  found = groups(layout, limits, size, pairing)
  expect found.all(group => not group.is_empty())
  expect found.sum(group => group.size) == layout.holders_of(:source).size
  expect found.size >= fewest_possible(layout, limits, size)
}

test "twins flash together, even if that takes more groups" {
  layout = Layout.of("C3 C4 F1 FC2", "FC3 FC4 Fz")
  expect grouped(layout) == ["S1 S4", "S2 S3"]
  expect grouped(layout, pairing: :together) == ["S1 S2", "S3", "S4"]
}

test "twins that reach one detector take turns, and other twins still flash together" {
  layout = Layout.of("C1 C2 O1 O2 Pz", "Cz POz")
  found = grouped(layout, limits: Limits { reach: 40 }, pairing: :together)
  expect not found.any(group => group.contains("S1 S2"))
  expect found.any(group => group.contains("S3 S4"))
}

test "whether twins can flash together depends on the cap" {
  // Both are an eighth of the circumference from Cz, which is 60 mm at 48 cm.
  layout = Layout.of("C3 C4", "Cz")
  expect grouped(layout, size: 48, pairing: :together) == ["S1", "S2"]
  expect grouped(layout, size: 50, pairing: :together) == ["S1 S2"]
}

test "the model's twins are together wherever that's safe, in few groups" (
  seed: Int,
  size: CapSize,
) {
  plan = twins_from(seed, size)
  expected = Cap.of(plan, size)
  found = groups(plan.layout, plan.limits, size, :together)
  turns = plan.layout.holders_of(:source).map(source => number_of(source, found))
  expect expected.is_safe(turns)
  expect expected.twins().filter(pair => not pair.are_apart(turns)) == expected.free_twins()

  // The groups needn't be the fewest, but on a plan this small they're at most one more.
  expect found.size < 2 or not expected.can_flash_in(found.size - 2, joined: expected.free_twins())
}

test "with twins ignored, a full cap has the groups that it had before they could be joined" {
  // Each source has its group's letter.
  (size, letters) = each(
    (44, "aishwatiezhvonqjcqjpetwsymnfxrliadmrefvbramgbdkktnjbogudpuculcoh"),
    (60, "fmdddjbafccolhimakjnceeoglkmfbgagcpgkcfdjejikahihbmjnblhefidlhbg"),
  )

  layout = full_cap(1).layout
  found = groups(layout, Limits {}, CapSize(size), :ignored)
  expect layout.holders_of(:source).map(source => number_of(source, found))
    == letters.bytes.map(letter => Int(letter - 'a') + 1)
}
