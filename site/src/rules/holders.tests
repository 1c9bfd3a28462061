import ../model
import ./sphere { angle_between }

fn at(holder_name: Str) -> Vector { position(called(holder_name)) }

test "each holder has its own name, and lies on the scalp" {
  expect sites.size == count
  expect all.all(holder => named(name(holder)) == holder)
  expect all.all(holder => position(holder).length().is_near(1.0, 1e-12))
}

test "the landmarks are where the 10-20 system puts them" {
  expect angle_between(at("Cz"), place(0.0, 0.0)) < 1e-9
  expect angle_between(at("C3"), place(45.0, -90.0)) < 1e-9
  expect angle_between(at("T8"), place(90.0, 90.0)) < 1e-9
  expect angle_between(at("Fz"), place(45.0, 0.0)) < 1e-9
  expect angle_between(at("P7"), place(90.0, -126.0)) < 1e-9
  expect angle_between(at("F3"), at("Fz")).is_near(angle_between(at("F3"), at("F7")), 1e-9)
}

test "every holder has the name and the place that the reference gives it, in reading order" {
  expect model.sites.size == count
  for holder in all {
    site = model.sites[holder]
    expect name(holder) == site.name
    expect angle_between(position(holder), place(site.down, site.around)).to_degrees() < 1e-8
  }
}

test "a row is named from left to right" {
  names = all.map(holder => Text(name(holder))).join(" ")
  expect names.contains(" FT7 FC5 FC3 FC1 FCz FC2 FC4 FC6 FT8 ")
  expect names.contains(" FTT7h FCC5h FCC3h FCC1h FCC2h FCC4h FCC6h FTT8h ")
}

test "no two holders crowd each other" {
  holder = each(all)
  others = all.filter(other => other != holder)
  expect others.all(other => angle_between(position(holder), position(other)).to_degrees() > 11.0)
}

test "the cap is the same on both sides" {
  holder = each(all)
  (here, there) = (position(holder), position(opposite(holder)))
  expect (Vector { ..here, x: -here.x } - there).length() < 1e-9
}
