// The tool that's in hand, the holder that's selected, and the changes that they make.
import widgets/toasts
import ../rules/holders { Holder }
import ../rules/layout { Kind, Sensor }
import ../rules/plan { Hue, Plan }
import ../rules/regions { Outline }
import ../rules/sphere { Vector }
import ../rules/suggest
import ./findings
import ./viewpoint
import ./workspace

pub table Tool | label: Str | shortcut: Str | places: Kind? | hint: Str {
  source       | "Source"   | "s"           | :source       | "Click a holder to add a source. Drag a sensor to move it, or the head to turn it."
  detector     | "Detector" | "d"           | :detector     | "Click a holder to add a detector. Drag a sensor to move it, or the head to turn it."
  erase        | "Erase"    | "e"           | none          | "Click a sensor to take it out."
  outline      | "Outline"  | "o"           | none          | "Drag around a region, or click its corners in a loop. Drag beside the head to turn it."
}

pub var tool = Tool.source
pub var selected: Holder? = none

// The corners that have been picked for an outline that isn't closed yet.
pub var corners: List<Holder> = []

pub fn pick_up(chosen: Tool) {
  if chosen != @tool { drop_corners() }
  @tool = chosen
}

pub fn drop_corners() { @corners = [] }
pub fn select(holder: Holder?) { @selected = holder }

pub fn open(opened: Plan) {
  way_back = if opened == workspace.plan { "" } else { " Undo brings back the plan before it." }
  workspace.open(opened)
  @selected = none
  drop_corners()
  if opened.regions.first() is some(region) { show_region(region.outline) }
  toasts.show("Opened “{opened.title()}”.{way_back}")
}

// Selects a holder that may be out of sight.
pub fn go_to(holder: Holder) {
  @selected = holder
  viewpoint.bring_into_view(holders.position(holder))
}

// A holder that already has a sensor takes no other, so a click there only selects it.
pub fn use_tool(holder: Holder) {
  @selected = holder
  if @tool == :erase { remove(holder) }
  if @tool == :outline { pick_corner(holder) }
  if @tool.places is some(kind) and workspace.plan.layout.is_free(holder) { place(kind, holder) }
}

fn pick_corner(holder: Holder) {
  if @corners.last() == holder { return }
  if @corners.first() != holder { return @corners.push(holder) }
  close_outline(viewpoint.camera.loop_for_picked(@corners))
}

pub fn place(kind: Kind, holder: Holder) {
  workspace.change(it => it.layout.place(Sensor { kind, holder }) catch _ { say_taken(holder) })
}

pub fn move(from: Holder, to: Holder) {
  workspace.change(it => it.layout.move(from, to) catch _ { say_taken(to) })
  @selected = to
}

// The page only offers free holders, but another tab may have filled one since.
fn say_taken(holder: Holder) {
  toasts.show("{holders.name(holder)} already has a sensor.", kind: :warning)
}

pub fn remove(holder: Holder) { workspace.change(it => it.layout.remove(holder)) }
pub fn exchange(holder: Holder) { workspace.change(it => it.layout.exchange(holder)) }

pub fn close_outline(path: [Vector]) {
  drop_corners()
  match Outline.around(path) {
    some(outline) => store_region(outline, none)
    none => toasts.show("That's too small to be a region. Drag a loop around an area.")
  }
}

pub fn add_region(outline: Outline, name: Str? = none) {
  store_region(outline, name)
  show_region(outline)
}

fn store_region(outline: Outline, name: Str?) {
  if not workspace.plan.has_room_for_region() {
    return toasts.show("A plan has room for {plan.most_regions} regions. Delete one first.")
  }

  workspace.change(it => it.add_region(outline, name: name))
}

pub fn show_region(outline: Outline) { viewpoint.face(outline.middle()) }

pub fn rename_region(hue: Hue, name: Str) {
  workspace.change(it => it.rename_region(hue, name), topic: "region {hue}")
}

pub fn remove_region(hue: Hue) { workspace.change(it => it.remove_region(hue)) }

pub fn fill_gaps() {
  before = workspace.plan.layout.sensors.size
  workspace.change(it => suggest.fill_gaps(edit it))
  added = workspace.plan.layout.sensors.size - before
  toasts.show(
    if added > 0 {
      rest = if findings.total_coverage.gaps.is_empty() { "" } else { " Some gaps remain." }
      "Added {added.with_noun("sensor", "sensors")}.{rest}"
    } else if Kind.all.any(kind => workspace.plan.spare(kind) <= 0) {
      "Too few sensors are left. Free some, or allow more under Instrument."
    } else {
      "No free holder would close a gap. Try moving a sensor, or allow other channel lengths."
    }
  )
}
