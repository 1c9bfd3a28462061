import ../rules/cap { CapSize }
import ../rules/holders { called }
import ../rules/layout { Layout }
import ../samples { plan_from }

const flat = Camera { projection: :map }

test "a number sits in the middle of its channel, and moves aside where two channels cross" {
  across = Pair { source: called("Cz"), detector: called("FC2") }
  back = Pair { source: called("FCz"), detector: called("C2") }
  numbers = place(flat, [across, back], Layout.of("Cz FCz", "FC2 C2").sensors)
  [first, second] = numbers.on_cap else panic("there are two")
  expect (first.at - flat.see(across.spot_at(0.5)).at).length() < 0.01
  expect (first.at - second.at).length() >= 19.0
}

test "a number is only listed if no part of its channel has room to spare" (
  seed: Int,
  size: CapSize,
) {
  plan = plan_from(seed, size)
  usable = channels.find(plan.layout, plan.limits, size)
  numbers = place(flat, usable, plan.layout.sensors)

  // A number reaches 9.5 units from its middle, a source 13, and a detector's corner 16.3. Each
  // distance here has 1.5 more to spare.
  for number in numbers.listed {
    for step in 0..=250 {
      spot = flat.see(usable[number - 1].spot_at(F64(step) / 250.0)).at
      expect numbers.on_cap.any(other => (other.at - spot).length() < 20.5)
        or plan.layout.sensors.any(sensor => {
          (flat.see_holder(sensor.holder).at - spot).length()
            < if sensor.kind == :source { 24.0 } else { 27.3 }
        })
    }
  }
}
