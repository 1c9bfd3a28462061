// The plan that's open, which is saved in the browser after every change.
import storage
import extra/undo
import ../rules/examples { Example }
import ../rules/plan { Plan }
import ../rules/shelf { Shelf }

// The kind of step that led to a version of the plan. Undo and Redo go by it to move plans on and
// off the shelf.
type Step = editing | opening | reopening
data Version { plan: Plan, step: Step }

var history = undo.History<Version>.new(max_steps: 200)
var last_step = Step.editing

// What the latest change was about, if more of the same should join its step.
var last_topic: Text? = none

// Earlier versions of the page kept the plan here. It's only read, until there's one in the store.
live old_store = storage.slot("plan", Example.finger_tapping.plan())

// Only the area :unsent outlasts a crash of the browser. Undoing past another tab's change would
// erase it, so the history starts again from there.
live store =
  storage.slot("plan", @old_store.value, area: :unsent, on.outside_change: forget_history())

live put_aside = storage.slot("shelf", Shelf {}, area: :unsent)

pub live plan: Plan = @store.value.within_study()
pub live earlier_plans = @put_aside.value.plans.filter(earlier => earlier != @plan)
pub live is_unreadable = @store.is_unreadable or (@store.found is none and @old_store.is_unreadable)
pub live can_undo = @history.can_undo()
pub live can_redo = @history.can_redo()

fn forget_history() {
  @history.clear()
  @last_topic = none
}

fn open_version() -> Version { Version { plan: @plan, step: @last_step } }

// Changes in a row that have the same topic, such as the letters of a name, are undone as one.
pub fn change(make_change: fn(edit Plan), topic: Str? = none) {
  @store.read_again()
  var changed = copy @plan
  make_change(edit changed)
  if changed == @plan { return }

  new_topic = topic.map(it => Text(it))
  if new_topic is none or new_topic != @last_topic { @history.record(open_version()) }
  switch_to(Version { plan: changed, step: :editing })
  @last_topic = new_topic
}

pub fn open(opened: Plan) {
  @store.read_again()
  @put_aside.read_again()
  if opened == @plan { return }

  step: Step = if @earlier_plans.has(opened) { :reopening } else { :opening }
  make_way_for(opened, step)
  @history.record(open_version())
  switch_to(Version { plan: opened, step })
}

pub fn undo() {
  @store.read_again()
  var earlier = open_version()
  if not @history.undo(edit earlier) { return }
  if @last_step == :reopening { make_way_for(earlier.plan, :reopening) }
  switch_to(earlier)
}

pub fn redo() {
  @store.read_again()
  var later = open_version()
  if not @history.redo(edit later) { return }
  make_way_for(later.plan, later.step)
  switch_to(later)
}

// The open plan goes on the shelf, unless it's one that the menu offers anyway.
fn make_way_for(next: Plan, step: Step) {
  current = copy @plan
  is_stock = current == Plan.empty() or Example.all.any(example => example.plan() == current)
  own: Plan? = if is_stock { none } else { current }
  match step {
    :editing => {}
    :opening => if own is some(latest) { @put_aside.change(it => it.keep(latest)) }
    :reopening => @put_aside.change(it => it.exchange(next, own))
  }
}

fn switch_to(version: Version) {
  @last_step = version.step
  @last_topic = none
  @store.set(version.plan)
}
