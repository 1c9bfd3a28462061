// Everything that a researcher decides. Channels, gaps and groups are worked out from this, and are
// never stored.
import json { Json }
import ./cap { CapSize }
import ./channels { Pair }
import ./flashing
import ./holders { Holder }
import ./layout { Kind, Layout }
import ./limits { Limits }
import ./regions { Outline }
import ./sphere { Vector }
import ./study { Study }
import ./twins { Pairing }

// Each region has a color of its own, which also identifies it, and there are this many.
pub const most_regions = 8
pub const most_of_a_kind = 64

pub type Hue = Int where 0 <= it < most_regions
pub data Region { name: Text, hue: Hue, outline: Outline }

const colors: [Literal] = [
  "#a57bff", "#f070c0", "#22b8cf", "#82c91e", "#e8946a", "#8c9eff", "#c9b458", "#9aa5b1",
]

pub fn Region.color(self) -> Literal { colors[@hue] }

pub fn Region.title(self) -> Str {
  if @name.is_blank() { "Unnamed region" } else { @name.trim() }
}

// How many sensors the instrument has.
pub type Sockets = Int where 1 <= it <= most_of_a_kind, "Enter a number from 1 to 64."
pub data Kit { sources: Sockets = 16, detectors: Sockets = 16 }

pub fn Kit.count(self, kind: Kind) -> Int {
  if kind == :source { @sources } else { @detectors }
}

pub data Plan {
  name: Text = "",
  size: CapSize = 56,
  study: Study? = none,
  twins: Pairing = :ignored,
  limits: Limits = Limits {},
  kit: Kit = Kit {},
  layout: Layout,
  regions: List<Region> = [],
} where regions.size <= most_regions and has_distinct_hues(regions)

fn has_distinct_hues(all: [Region]) -> Bool {
  all.all(region => all.count(other => other.hue == region.hue) == 1)
}

pub Plan is Json

pub fn Plan.empty() -> Plan { Plan { layout: Layout() } }

pub fn Plan.title(self) -> Str {
  if @name.is_blank() { "Untitled plan" } else { @name.trim() }
}

// The title with nothing in it that a file system could object to, as in "finger-tapping".
pub fn Plan.file_stem(self) -> Text {
  var spaced = ""
  for letter in @title().lower_ascii().chars {
    spaced.push_char(
      if letter is 'a'..='z' | '0'..='9' or Int(letter) >= 0xc0 { letter } else { ' ' }
    )
  }

  words = spaced.split(' ').list().filter(word => not word.is_empty())
  if words.is_empty() { "plan" } else { words.join("-") }
}

pub fn Plan.is_in_study(self, size: CapSize) -> Bool { @study is some(study) and study.has(size) }

pub fn Plan.allows_size(self, size: CapSize) -> Bool { @study is none or @is_in_study(size) }

// A plan is for every cap of its study, or else for the chosen one.
pub spec fn Plan.is_for(self, size: CapSize) -> Bool {
  match @study {
    some(study) => study.smallest <= size <= study.largest
    none => size == @size
  }
}

// From the smallest.
pub fn Plan.sizes(self) -> List<CapSize> {
  claim every size: CapSize { result.has(size) == @is_for(size) }
  claim every i in 1..result.size { result[i - 1] < result[i] }

  study = @study else return [@size]
  cap.sizes.filter(size => study.has(size))
}

// As in "52 to 60", or "56" without a study.
pub fn Plan.size_text(self) -> Text {
  claim result == match @study {
    some(study) => "{study.smallest} to {study.largest}"
    none => "{@size}"
  }

  @study?.size_text() else "{@size}"
}

// Its sensors are closest together on this one, so its light reaches the most detectors.
pub fn Plan.smallest_size(self) -> CapSize {
  claim @is_for(result) and every size: CapSize { size >= result or not @is_for(size) }

  @study?.smallest else @size
}

// A channel's number is its place in this list, from 1.
pub fn Plan.numbered_channels(self) -> List<Pair> { channels.numbered(@layout, @limits, @sizes()) }

pub fn Plan.groups(self) -> List<List<Holder>> {
  flashing.groups(@layout, @limits, @smallest_size(), @twins)
}

pub fn Plan.outlines(self) -> List<Outline> { @regions.map(region => region.outline) }

// The spots of all the regions, each once.
pub fn Plan.wanted_spots(self) -> List<Vector> { regions.spots_in(@outlines()) }

// A size that's outside the study moves to the nearer end of it.
pub fn Plan.with_size(take self, wanted: CapSize) -> Plan {
  claim identical(result, Plan { ..self, size: result.size })
  claim match @study {
    none => result.size == wanted
    some(study) => study.smallest <= result.size <= study.largest and every size: CapSize {
      if study.has(size) { (result.size - wanted).abs() <= (size - wanted).abs() }
    }
  }

  study = @study else return Plan { ..self, size: wanted }
  Plan { ..self, size: min(max(wanted, study.smallest), study.largest) }
}

// A study's numbers, groups and gaps are worked out from these, so they're the same on all its
// caps.
pub proof fn choosing_keeps_the_caps(plan: Plan, wanted: CapSize) {
  require plan.study is not none
  claim plan.with_size(wanted).sizes() == plan.sizes()
  claim plan.with_size(wanted).smallest_size() == plan.smallest_size()
}

// A plan that was written by hand may have a size that's outside its study.
pub fn Plan.within_study(take self) -> Plan { @with_size(@size) }

pub fn Plan.with_study(take self, study: Study?) -> Plan { Plan { ..self, study }.within_study() }

pub fn Plan.has_room_for_region(self) -> Bool { @regions.size < most_regions }

// A region that's given no name gets the first of "Region 1", "Region 2" and so on that's free.
pub fn Plan.add_region(edit self, outline: Outline, name: Str? = none) {
  if not @has_room_for_region() { return }
  var number = 1
  while @regions.any(region => region.name == "Region {number}") { number += 1 }
  var hue = 0
  while @regions.any(region => region.hue == hue) { hue += 1 }
  @regions.push(Region { name: name else "Region {number}", hue: Hue(hue), outline })
}

pub fn Plan.rename_region(edit self, hue: Hue, name: Str) {
  index = @regions.find_where(region => region.hue == hue) else return
  @regions[index].name = name
}

pub fn Plan.remove_region(edit self, hue: Hue) { @regions.retain(region => region.hue != hue) }

// How many more sensors of a kind the instrument has than the layout uses. It's negative if the
// layout needs too many.
pub fn Plan.spare(self, kind: Kind) -> Int { @kit.count(kind) - @layout.holders_of(kind).size }
