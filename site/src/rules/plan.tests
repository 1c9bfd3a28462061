import ./channels
import ./examples { Example }
import ./holders
import ./regions { Preset }

test "a plan reads back as it was saved" {
  plan = each(Example.all).plan()
  expect json.try_decode<Plan>(json.encode(plan)) == plan
}

test "any plan reads back as it was saved" (
  name: Text,
  size: CapSize,
  study: Study?,
  pairing: Pairing,
  limits: Limits,
  kit: Kit,
  layout: Layout,
  presets: List<Preset>,
) {
  var plan = Plan { name, size, study, twins: pairing, limits, kit, layout }
  for preset in presets { plan.add_region(preset.outline(), name: name) }
  expect json.try_decode<Plan>(json.encode(plan)) == plan
}

test "a file has twins as true or false, and an old one has them ignored" {
  (setting, pairing) = each((`"twins":true`, Pairing.together), (`"twins":false`, Pairing.ignored))
  expect json.encode(Plan { twins: pairing, layout: Layout() }).contains(setting)
  expect json.decode<Plan>("\{\"layout\":[],{setting}}").twins == pairing
  expect json.decode<Plan>(`{"layout":[]}`).twins == :ignored
}

test "new plans and examples ignore twins" {
  expect Plan.empty().twins == :ignored and each(Example.all).plan().twins == :ignored
}

test "a file is loaded with every setting that it has, and its sensors in its order" {
  file = """
    \{"name": "Pilot", "size": 48, "limits": \{"shortest": 20, "longest": 33, "reach": 71},
     "kit": \{"sources": 3, "detectors": 5},
     "layout": [\{"kind": "detector", "holder": "Oz"}, \{"kind": "source", "holder": "P10"},
                \{"kind": "source", "holder": "Fp1"}],
     "regions": [\{"name": "Top", "hue": 4, "outline":
       \{"corners": [\{"x": 0, "y": 200}, \{"x": 150, "y": -100}, \{"x": -150, "y": -90}]}}]}
    """

  plan = json.decode<Plan>(file)
  expect plan.name == "Pilot" and plan.size == 48 and plan.kit == Kit { sources: 3, detectors: 5 }
  expect plan.limits == Limits { shortest: 20, longest: 33, reach: 71 }
  expect plan.layout.sensors.map(sensor => plan.layout.label_at(sensor.holder))
    == ["D1", "S1", "S2"]
  expect plan.layout.sensors.map(sensor => sensor.holder) == holders.listed("Oz P10 Fp1")
  [region] = plan.regions else panic("it has one region")
  expect region.name == "Top" and region.hue == 4
  expect region.outline.corners.map(corner => (corner.x, corner.y))
    == [(0, 200), (150, -100), (-150, -90)]
}

test "new plans, examples and old files have no study, and none is written for them" {
  plan = each([Plan.empty(), json.decode<Plan>(`{"layout":[]}`)] + Example.all.map(it => it.plan()))
  expect plan.study is none and not json.encode(plan).contains("study")
}

test "a size outside the study moves to the nearer end, and stays there once the study is gone" {
  (wanted, kept) = each((44, 50), (48, 50), (50, 50), (52, 52), (54, 54), (60, 54))
  plan = Plan.empty().with_size(CapSize(wanted)).with_study(Study { smallest: 50, largest: 54 })
  expect plan.size == kept and plan.with_study(none).size == kept
}

test "every sensor of an example is in a channel" {
  plan = each(Example.all).plan()
  expect channels.idle(plan.layout, channels.find(plan.layout, plan.limits, plan.size)).is_empty()
}

test "a file that breaks a rule isn't loaded" {
  good = `{"size":54,"limits":{"reach":50},"layout":[`
    + `{"kind":"source","holder":"C3"},{"kind":"detector","holder":"C1"}]}`

  expect json.try_decode<Plan>(good)?.layout == Layout.of("C3", "C1")
  expect json.try_decode<Plan>(good.replace("C1", "C3")) is none
  expect json.try_decode<Plan>(good.replace("C1", "Q9")) is none
  expect json.try_decode<Plan>(good.replace("54", "55")) is none
  expect json.try_decode<Plan>(good.replace("50", "39")) is none
  expect json.try_decode<Plan>("\{}") is none
}

test "a new region takes the first name and the first color that are free" {
  var plan = Plan.empty()
  for _ in 0..3 { plan.add_region(Preset.visual.outline()) }
  plan.remove_region(1)
  plan.add_region(Preset.visual.outline())
  expect plan.regions.map(region => "{region.name}/{region.hue}")
    == ["Region 1/0", "Region 3/2", "Region 2/1"]

  for _ in 0..9 { plan.add_region(Preset.visual.outline()) }
  expect plan.regions.size == most_regions
}
