import json { Sample }
import ../samples { plan_from, twins_from }
import ./cap { CapSize }
import ./study { Study }

fn reason(text: Str) -> Text {
  :faulty(sentence) = judge(text) else panic("the file is refused with a reason")
  sentence
}

fn with_setting(setting: Str) -> Text { "\{\"layout\": [], {setting}}" }

fn with_holders(names: [Str]) -> Text {
  sensors = names.map(name => json.fill(`{"kind": "source", "holder": ?}`, name))
  "\{\"layout\": [{sensors.join(",")}]}"
}

fn with_regions(hues: [Int], corners: Int = 3, name: Str = "Top") -> Text {
  outline = "\{\"corners\": [{List.filled(corners, `{"x": 1, "y": 2}`).join(",")}]}"
  listed = hues.map(hue => "\{\"name\": \"{name}\", \"hue\": {hue}, \"outline\": {outline}}")
  with_setting("\"regions\": [{listed.join(",")}]")
}

test "a holder that's unknown or taken twice is named" {
  expect reason(with_holders(["C3", "Cz", "C4", "Cz"])) == "Holder Cz is taken twice."
  expect reason(with_holders(["C3", "C9", "C9"])) == "The cap has no holder C9."
  expect reason(with_holders(["Cz "])) == "The cap has no holder “Cz ”."
  expect reason(with_holders([""])) == "The cap has no holder “”."
  expect reason(with_holders(["C".repeat(9000)])) == "The cap has no holder {"C".repeat(40)}…."
}

test "a setting that's out of bounds is named, with what's allowed" {
  expect reason(with_setting(`"size": 62`))
    == "Its size is 62, but sizes are the even numbers from 44 to 60."
  expect reason(with_setting(`"limits": {"reach": 101}`))
    == "Its limit “reach” is 101, but has to be a whole number from 10 to 100."
  expect reason(with_setting(`"kit": {"detectors": 0}`))
    == "Its instrument's count of detectors is 0, but has to be a whole number from 1 to 64."
}

test "limits that are out of order are named, even one that the file left out" {
  expect reason(with_setting(`"limits": {"shortest": 31, "longest": 30.0}`))
    == "Its limit “shortest” is 31 mm, but can't be more than “longest”, which is 30 mm."
  expect reason(with_setting(`"limits": {"reach": 39}`))
    == "Its limit “longest” is 40 mm, but can't be more than “reach”, which is 39 mm."
}

test "a study is refused unless both ends are cap sizes, and the first is smaller" {
  expect reason(with_setting(`"study": {"smallest": 52, "largest": 55}`))
    == "Its study's largest size is 55, but sizes are the even numbers from 44 to 60."
  expect reason(with_setting(`"study": {"smallest": 62, "largest": 52}`))
    == "Its study's smallest size is 62, but sizes are the even numbers from 44 to 60."
  expect reason(with_setting(`"study": {"smallest": 60, "largest": 52}`))
    == "Its study is from 60 to 52 cm, but the smallest has to be less than the largest."
  expect reason(with_setting(`"study": {"smallest": 56, "largest": 56}`))
    == "Its study is from 56 to 56 cm, but the smallest has to be less than the largest."
  expect reason(with_setting(`"study": {"smallest": 52}`)) == "Its “study.largest” is needed."
  expect reason(with_setting(`"study": [52, 60]`)) == "Its “study” must be an object."
}

test "a file's twins are refused unless they're true or false" {
  given = each(`"yes"`, `"true"`, `"together"`, "1", "0", "null", "[true]", `{}`)
  text = with_setting("\"twins\": {given}")
  expect json.try_decode<Plan>(text) is none
  expect reason(text) == "Its “twins” is {given}, but has to be true or false."
}

test "a region that's out of bounds is named, with what's allowed" {
  expect reason(with_regions([0, 1, 2, 3, 4, 5, 6, 7, each(0, 8)]))
    == "It has 9 regions, but a plan has room for 8."
  expect reason(with_regions(List.filled(9000, 0)))
    == "It has 9,000 regions, but a plan has room for 8."
  expect reason(with_regions([0, 8], name: " "))
    == "The hue of region 2 is 8, but has to be a whole number from 0 to 7."
  expect reason(with_regions([4, 2, 4]))
    == "The hue of region 3 (“Top”) is that of region 1 (“Top”), but each needs its own, from 0 to 7."

  corners = each(2, 401, 9000)
  expect reason(with_regions([0], corners: corners))
    == "The outline of region 1 (“Top”) has {corners.with_commas()} corners, but has to have 3 to 400."
}

test "a part that's missing, repeated or of the wrong form is named too" {
  expect reason(`{"layout": [{"kind": "source"}]}`) == "Its “layout[0].holder” is needed."
  expect reason(with_setting(`"size": 56, "size": 58`)) == "Its “size” appears twice."
  expect reason(with_setting(`"limits": null`)) == "Its “limits” is null."
}

test "an unknown field is named, with those that are allowed there" {
  expect reason(with_setting(`"limits": {"Reach": 90, "longest": 50}`))
    == "Its field “limits.Reach” is unknown, and has to be one of: shortest, longest, reach."
  expect reason(
    `{"layout": [{"kind": "source", "holder": "C3"}, {"kind": "source", "Holder": "C4"}]}`
  ) == "Its field “layout[1].Holder” is unknown, and has to be one of: kind, holder."
}

test "an unknown field is refused, however odd its name or its value" {
  deep = "[".repeat(5000) + "]".repeat(5000)
  (name, value) =
    each(("", "1"), (`\ud800`, "1"), ("x".repeat(9000), "1"), ("limits.reach", "90"), ("x", deep))
  text = with_setting("\"{name}\": {value}")
  sentence = reason(text)
  expect sentence.contains("is unknown") and sentence.size < 200
}

test "any plan that's saved opens as it was" (seed: Int, size: CapSize, study: Study?, name: Text) {
  saved = Plan { ..twins_from(seed, size).with_study(study), name }
  expect judge(json.encode(saved)) == :sound(saved)
}

test "a file that's no plan at all gets no reason" {
  expect judge(each("", "hello", "[1, 2]", `{"size": 55}`, `{"layout": "wide"}`, `{"layout": [`))
    == :no_plan
}

// Every place in a plan's file but the layout itself, as a path.
fn paths_in(value: Node, path: List<Text> = []) -> List<List<Text>> {
  var found: List<List<Text>> = if path.is_empty() or path == ["layout"] { [] } else { [path] }
  for member in value.as_object() else json.no_members {
    found += paths_in(member.value, path: path + [Text(member.name)])
  }

  for i, item in (value.as_list() else json.no_items).list() {
    found += paths_in(item, path: path + ["{i}"])
  }

  found
}

test "however a plan is damaged, it either opens or gets a reason" (
  seed: Int,
  size: CapSize,
  study: Study?,
  damage: Sample,
) {
  sound = json.parse(json.encode(plan_from(seed, size).with_study(study)))
  for path in paths_in(sound.root()) {
    var damaged = sound.tree()
    expect damaged.put_at(path.map(step => step[..]), damage.tree())
    expect judge(damaged.json()) is :sound(_) | :faulty(_)
  }
}
