import ./channels
import ./examples { Example }
import ./regions { Preset }

test "a plan reads back as it was saved" {
  plan = each(Example.all).plan()
  expect json.try_decode<Plan>(json.encode(plan)) == plan
}

test "every sensor of an example is in a channel" {
  plan = each(Example.all).plan()
  expect channels.idle(plan.layout, channels.find(plan.layout, plan.limits, plan.size)).is_empty()
}

test "a file that breaks a rule isn't loaded" {
  good = `{"size":54,"limits":{"reach":50},"layout":[`
    + `{"kind":"source","holder":"C3"},{"kind":"detector","holder":"C1"}]}`

  expect json.try_decode<Plan>(good)?.layout == Layout.of("C3", "C1")
  expect json.try_decode<Plan>(good.replace("C1", "C3")) is none
  expect json.try_decode<Plan>(good.replace("C1", "Q9")) is none
  expect json.try_decode<Plan>(good.replace("54", "55")) is none
  expect json.try_decode<Plan>(good.replace("50", "39")) is none
  expect json.try_decode<Plan>("\{}") is none
}

test "a new region takes the first name and the first color that are free" {
  var plan = Plan.empty()
  for _ in 0..3 { plan.add_region(Preset.visual.outline()) }
  plan.remove_region(1)
  plan.add_region(Preset.visual.outline())
  expect plan.regions.map(region => "{region.name}/{region.hue}")
    == ["Region 1/0", "Region 3/2", "Region 2/1"]

  for _ in 0..9 { plan.add_region(Preset.visual.outline()) }
  expect plan.regions.size == most_regions
}
