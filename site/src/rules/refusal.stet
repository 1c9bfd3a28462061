// Which plan files are refused, and why. A file may have no unknown field. For the rest, the types
// of a Plan decide what's refused, its reader says where the fault is, and this puts that into
// words.
import format { Shape }
import json { Node }
import ./cap
import ./holders { Holder }
import ./layout { Layout, SavedSensor }
import ./limits { Limits }
import ./plan { Plan }
import ./regions

// A faulty plan gets a sentence on one thing that's wrong. A file is no plan at all unless it's a
// JSON object that has a list as its layout.
pub type Verdict = sound(Plan) | faulty(reason: Text) | no_plan

pub fn judge(text: Str) -> Verdict {
  options = json.Options { allow_duplicates: true, keep_deeper_raw: true }
  file = json.parse_with(text, options) catch _ { return :no_plan }
  if file.at("layout").as_list() is none { return :no_plan }

  // This goes first, since a misspelled field may be why another is missing. `json.decode_strict`
  // won't do, since it also refuses a null for an empty name, and 56.0 for a size.
  if unknown_field(file.root(), plan_shape, "") is some(reason) { return :faulty(reason) }
  if json.try_decode<Plan>(text) is some(opened) { return :sound(opened) }

  // No fault is found if all that's wrong is a byte order mark, which only `try_decode` minds.
  fault = json.find_read_error<Plan>(text) else return :no_plan
  explained = if fault.cause == :invalid { explain(file.root(), fault.path) } else { none }
  :faulty(explained else "Its “{fault.path}” {fault.reason}.")
}

// The fields that a Plan's reader knows, at every depth.
const plan_shape: Shape = format.layout<Plan, json.Format>.shape()

// A sentence that names a field which the reader would skip. A value of the wrong form is left for
// the reader to refuse.
fn unknown_field(given: Node, shape: Shape, path: Str) -> Text? {
  match shape {
    :optional(inner) | :checked(inner, _) => return unknown_field(given, inner, path)
    :list(item_shape) => for i, item in (try given.as_list()).list() {
      if unknown_field(item, item_shape, "{path}[{i}]") is some(found) { return found }
    }
    :record(known) => for member in try given.as_object() {
      inner = "{path}{if path.is_empty() { "" } else { "." }}{shortened(member.name)}"
      field = known.first_where(field => field.name == member.name) else {
        names = known.map(field => field.name).join(", ")
        return "Its field “{inner}” is unknown, and has to be one of: {names}."
      }

      if unknown_field(member.value, field.shape, inner) is some(found) { return found }
    }
    else => {}
  }

  none
}

// A path looks like "regions[2].outline". This is none where the reader's own words will do.
fn explain(file: Node, path: Str) -> Text? {
  dotted = path.replace("[", ".").replace("]", "")
  steps = dotted.split('.').list()
  match steps {
    ["size"] => not_a_size("Its size", file.at("size"))
    ["study"] => study_out_of_order(file.at("study"))
    ["study", end] => not_a_size("Its study's {end} size", file.at("study").at(end))
    ["twins"] => "Its “twins” is {shown(file.at("twins"))}, but has to be true or false."
    ["limits"] => limits_out_of_order(file.at("limits"))
    ["limits", name] => out_of_bounds(
      "Its limit “{name}”",
      file.at("limits").at(name),
      limits.least_mm,
      if name == "reach" { limits.most_reach_mm } else { limits.most_channel_mm },
    )
    ["kit", name] => out_of_bounds(
      "Its instrument's count of {name}",
      file.at("kit").at(name),
      1,
      plan.most_of_a_kind,
    )
    ["layout"] => holder_fault(file.at("layout"))
    ["layout", index, "kind"] => {
      sensor = try index.to_int()
      "The kind of sensor {sensor + 1} is {shown(file.at("layout").item(sensor).at("kind"))}, "
        + "but has to be source or detector."
    }
    ["regions", index, ..] =>
      too_many_regions(file) else region_fault(file, try index.to_int(), steps[2..])
    [""] | ["regions"] => too_many_regions(file) else shared_hue(file)
    else => none
  }
}

fn not_a_size(what: Str, value: Node) -> Text {
  "{what} is {shown(value)}, but sizes are the even numbers from "
    + "{cap.sizes[0]} to {cap.sizes[cap.sizes.size - 1]}."
}

fn study_out_of_order(given: Node) -> Text? {
  (smallest, largest) = (try given.at("smallest").as_float(), try given.at("largest").as_float())
  "Its study is from {smallest.to_fixed(0)} to {largest.to_fixed(0)} cm, "
    + "but the smallest has to be less than the largest."
}

fn out_of_bounds(what: Str, value: Node, least: Int, most: Int) -> Text {
  "{what} is {shown(value)}, but has to be a whole number from {least} to {most}."
}

fn shown(value: Node) -> Text { shortened(value.json()) }

// A file can hold a text of any length, and a message can't.
fn shortened(text: Str) -> Text {
  if text.size <= 40 { text } else { "{text.first_bytes(40)}…" }
}

fn limits_out_of_order(given: Node) -> Text? {
  usual = Limits {}
  shortest = given.at("shortest").as_float() else F64(usual.shortest)
  longest = given.at("longest").as_float() else F64(usual.longest)
  reach = given.at("reach").as_float() else F64(usual.reach)
  if shortest > longest {
    return out_of_order("shortest", shortest, "longest", longest)
  }

  if longest > reach { return out_of_order("longest", longest, "reach", reach) }
  none
}

fn out_of_order(lesser: Str, lesser_mm: F64, greater: Str, greater_mm: F64) -> Text {
  "Its limit “{lesser}” is {lesser_mm.to_fixed(0)} mm, but can't be more than “{greater}”, "
    + "which is {greater_mm.to_fixed(0)} mm."
}

type HolderFault = unknown(Text) | taken_twice(Text)

fn find_holder_fault(saved: [SavedSensor]) -> HolderFault? {
  // A list of sensors that's refused always gets a reason, and the reason is true.
  claim match result {
    none => Layout.from_stand_in(saved) is not none
    some(:unknown(name)) => saved.any(sensor => sensor.holder == name)
      and every holder: Holder { holders.name(holder) != name }
    some(:taken_twice(name)) => any later in 0..saved.size {
      saved[later].holder == name and any earlier in 0..later { saved[earlier].holder == name }
    }
  }

  for i, sensor in saved {
    if holders.named(sensor.holder) is none { return :unknown(sensor.holder) }
    if saved[..i].any(earlier => earlier.holder == sensor.holder) {
      return :taken_twice(sensor.holder)
    }
  }

  none
}

fn holder_fault(sensors: Node) -> Text? {
  saved = sensors.decode<List<SavedSensor>>() catch _ { return none }
  match try find_holder_fault(saved) {
    :taken_twice(name) => "Holder {name} is taken twice."
    :unknown(name) => "The cap has no holder {visible(name)}."
  }
}

// Quotes show that a name is empty, or has a stray space in it.
fn visible(name: Str) -> Text {
  is_plain =
    not name.is_empty() and name.bytes.all(byte => byte is 'a'..='z' | 'A'..='Z' | '0'..='9')
  if is_plain { shortened(name) } else { "“{shortened(name)}”" }
}

fn too_many_regions(file: Node) -> Text? {
  count = (try file.at("regions").as_list()).count()
  if count <= plan.most_regions { return none }
  "It has {count.with_commas()} regions, but a plan has room for {plan.most_regions}."
}

fn region_fault(file: Node, index: Int, path: [Str]) -> Text? {
  region = file.at("regions").item(index)
  corners = region.at("outline").at("corners")
  title = region_title(file, index)
  match path {
    ["hue"] => out_of_bounds("The hue of {title}", region.at("hue"), 0, plan.most_regions - 1)
    ["outline"] | ["outline", "corners"] => "The outline of {title} has {(try corners.as_list()).count().with_noun("corner", "corners")}, "
      + "but has to have 3 to {regions.most_corners}."
    ["outline", "corners", place, axis] => {
      corner = try place.to_int()
      out_of_bounds(
        "The {axis} of corner {corner + 1} of {title}",
        corners.item(corner).at(axis),
        -regions.most_coordinate,
        regions.most_coordinate,
      )
    }
    else => none
  }
}

fn shared_hue(file: Node) -> Text? {
  hues = (try file.at("regions").as_list()).map(region => region.at("hue").as_float())
  for later, hue in hues {
    earlier = hues[..later].find(hue) else continue
    return "The hue of {region_title(file, later)} is that of {region_title(file, earlier)}, "
      + "but each needs its own, from 0 to {plan.most_regions - 1}."
  }

  none
}

// Names can be blank or alike, so a region's place in the file is given too.
fn region_title(file: Node, index: Int) -> Text {
  name = file.at("regions").item(index).at("name").as_text() else ""
  if name.is_blank() { "region {index + 1}" } else { "region {index + 1} (“{shortened(name)}”)" }
}
