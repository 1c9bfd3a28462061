import random
import ../model
import ../samples { circle, drawn }
import ./holders { Holder }
import ./sphere { place }

fn at(name: Str) -> Vector { holders.position(holders.called(name)) }

test "an outline holds what it goes around, whichever way and however often it goes" {
  outline = drawn(circle(30.0, points: 90, turns: each(1.0, -1.0, 1.3, 2.0)))
  expect outline.contains(at("Cz")) and outline.contains(at("C1"))
  expect not outline.contains(at("C3")) and not outline.contains(at("Oz"))
}

test "a dot, a line and a speck are no outline" {
  expect Outline.around([]) is none
  expect Outline.around([at("C3"), at("C4")]) is none
  expect Outline.around([at("C3"), at("Cz"), at("C4")]) is none
  expect Outline.around(circle(1.0, points: 90)) is none
}

test "a very long stroke is thinned, and keeps its shape" {
  outline = drawn(circle(30.0, points: each(400, 401, 5000)))
  expect outline.contains(place(29.0, 77.0)) and not outline.contains(place(31.0, 77.0))
}

test "a stroke that leaves the cap follows its edge" {
  outline = drawn(circle(160.0, points: 90))
  expect holders.all.all(holder => outline.contains(holders.position(holder)))
  expect not outline.contains(place(110.0, 0.0))
}

test "the ready-made regions lie over their landmarks" {
  expect Preset.left_motor.outline().contains(at("C3"))
  expect not Preset.left_motor.outline().contains(at("C4"))
  expect Preset.left_motor.outline().mirrored() == Preset.right_motor.outline()
  expect Preset.left_temporal.outline().mirrored() == Preset.right_temporal.outline()
  expect Preset.left_temporal.outline().contains(at("TTP7h"))
  expect Preset.left_frontal.outline().contains(at("FFC5h"))
  expect Preset.prefrontal.outline().contains(at("AFz"))
  expect Preset.parietal.outline().contains(at("Pz"))
  expect Preset.visual.outline().contains(at("Oz"))
}

fn picked(names: Str) -> Outline {
  drawn(shortest_loop(holders.listed(names).map(holder => holders.position(holder))))
}

fn is_between(from: model.Site, here: model.Site, to: model.Site) -> Bool {
  (model.arc(from, here) + model.arc(here, to)).is_near(model.arc(from, to), 1e-4)
}

test "a side between any two holders is on the shortest way, on the cap's edge or over the top" {
  set_time_limit(3m)
  for from in holders.all {
    for to in holders.all[..from] {
      (a, b) = (model.sites[from], model.sites[to])
      is_across = (a.around - b.around).abs().is_near(180.0, 1e-4)
      via = if is_across { model.site_at(at("Cz")) } else { b }
      for spot in shortest_loop([holders.position(from), holders.position(to)]) {
        here = model.site_at(spot)
        is_on_way = is_between(a, here, via) or is_between(via, here, b)
        beyond_edge = here.down - scalp.edge(here.around)
        expect beyond_edge < 1e-6 and (is_on_way or beyond_edge > -1e-6)
      }
    }
  }
}

test "a side that would leave the cap follows its edge" {
  outline = picked("P9 Pz P10")
  expect outline.contains(place(121.0, 180.0)) and not outline.contains(place(122.0, 180.0))
}

test "corners on opposite sides of the head are joined over the top" {
  outline = picked(each("T7 T8 Fpz", "Fpz Oz T8", "Fpz Iz T8", "AFz Iz T8"))
  expect outline.contains(at("FC2")) and not outline.contains(at("CP1"))
}

test "a loop of very many picked corners keeps them all" {
  var rng = random.new(1)
  corners =
    List.filled_by(each(8, 30, 399), _ => holders.position(Holder(rng.below(holders.count))))
  outline = drawn(shortest_loop(corners))
  expect corners.all(corner => outline.corners.has(corner_at(corner)))
}
