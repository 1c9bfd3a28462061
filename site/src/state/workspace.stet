// The plan that's open, which is saved in the browser after every change.
import storage
import extra/undo
import ../rules/examples { Example }
import ../rules/plan { Plan }
import ../rules/shelf { Shelf }

var history = undo.History<Plan>.new(max_steps: 200)

// What the latest change was about, if more of the same should join its step.
var last_topic: Text? = none

// Earlier versions of the page kept the plan here. It's only read, until there's one in the store.
live old_store = storage.slot("plan", Example.finger_tapping.plan())

// Only the area :unsent outlasts a crash of the browser. Undoing past another tab's change would
// erase it, so the history starts again from there.
live store =
  storage.slot("plan", @old_store.value, area: :unsent, on.outside_change: forget_history())

live put_aside = storage.slot("shelf", Shelf {}, area: :unsent)

pub live plan: Plan = @store.value.within_study()
pub live earlier_plans = @put_aside.value.plans.filter(earlier => earlier != @plan)
pub live is_unreadable = @store.is_unreadable or (@store.found is none and @old_store.is_unreadable)
pub live can_undo = @history.can_undo()
pub live can_redo = @history.can_redo()

fn forget_history() {
  @history.clear()
  @last_topic = none
}

// Changes in a row that have the same topic, such as the letters of a name, are undone as one.
pub fn change(make_change: fn(edit Plan), topic: Str? = none) {
  @store.read_again()
  var changed = copy @plan
  make_change(edit changed)
  if changed == @plan { return }

  new_topic = topic.map(it => Text(it))
  if new_topic is none or new_topic != @last_topic { @history.record(copy @plan) }
  @last_topic = new_topic
  @store.set(changed)
}

// The open plan goes on the shelf, unless it's one that the menu offers anyway.
pub fn open(opened: Plan) {
  @store.read_again()
  current = copy @plan
  is_stock = current == Plan.empty() or Example.all.any(example => example.plan() == current)
  if current != opened and not is_stock { @put_aside.change(it => it.keep(current)) }
  change(it => it = copy opened)
}

pub fn undo() {
  @store.read_again()
  var earlier = copy @plan
  if @history.undo(edit earlier) { restore(earlier) }
}

pub fn redo() {
  @store.read_again()
  var later = copy @plan
  if @history.redo(edit later) { restore(later) }
}

fn restore(version: Plan) {
  @last_topic = none
  @store.set(version)
}
