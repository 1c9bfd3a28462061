import ./holders { called }

fn Layout.described(self) -> Text {
  @sensors.map(sensor => "{@label_at(sensor.holder)}:{holders.name(sensor.holder)}").join(" ")
}

test "a holder that has a sensor refuses another, of either kind" {
  var layout = Layout.of("C3", "")
  expect layout.place(Sensor { kind: each(Kind.all), holder: called("C3") }) fails Occupied { .. }
  expect layout.described() == "S1:C3"
}

test "removing a sensor closes the gap in its kind's numbers" {
  var layout = Layout.of("C3 Cz C4", "C1 C2")
  layout.remove(called("Cz"))
  expect layout.described() == "S1:C3 S2:C4 D1:C1 D2:C2"
  expect layout.label_at(called("Cz")) == ""
}

test "a sensor that's moved keeps its number, and can't displace another" {
  var layout = Layout.of("C3 C4", "C1")
  layout.move(called("C3"), called("Pz"))
  expect layout.move(called("Pz"), called("C1")) fails Occupied { .. }
  expect layout.described() == "S1:Pz S2:C4 D1:C1"
}

test "an exchanged sensor takes the next number of its new kind" {
  var layout = Layout.of("C3 C4", "C1")
  layout.exchange(called("C3"))
  expect layout.described() == "S1:C4 D1:C1 D2:C3"
}

test "mirroring leaves the midline and occupied holders alone" {
  var layout = Layout.of("C3 Cz F3", "F4 FCC5h")
  layout.mirror()
  expect layout.described() == "S1:C3 S2:Cz S3:F3 D1:F4 D2:FCC5h S4:C4 D3:FCC6h"
}

test "renumbering goes from the front to the back, and from left to right" {
  var layout = Layout.of("Oz C4 C3", "Pz Fz")
  layout.renumber()
  expect layout.described() == "D1:Fz S1:C3 S2:C4 D2:Pz S3:Oz"
}
