// The plan that's open, which is saved in the browser after every change.
import storage
import extra/undo
import ../rules/examples { Example }
import ../rules/plan { Plan }
import ../rules/shelf { Shelf }

// What happens on the shelf as the open plan gives way to another version.
type Shelving = nothing | keep | exchange

// The kind of step that led to a version, and its shelving when it's done or redone, and undone.
// Undoing an opening shelves nothing, since what it opened was a new plan, an example or a file,
// which can be had again. A reopened plan has left the shelf, so undoing that has to put it back.
table Step  | when_done: Shelving | when_undone: Shelving {
  editing   | :nothing            | :nothing
  opening   | :keep               | :nothing
  reopening | :exchange           | :exchange
}

data Version { plan: Plan, step: Step }

var history = undo.History<Version>.new(max_steps: 200)
var last_step = Step.editing

// What the latest change was about, if more of the same should join its step.
var last_topic: Text? = none

// Earlier versions of the page kept the plan here. It's only read, until there's one in the store.
live old_store = storage.slot("plan", Example.finger_tapping.plan())

// Only the area :unsent outlasts a crash of the browser. Undoing past another tab's change would
// erase it, so the history starts again from there.
live store =
  storage.slot("plan", @old_store.value, area: :unsent, on.outside_change: forget_history())

live shelf = storage.slot("shelf", Shelf {}, area: :unsent)

pub live plan: Plan = @store.value.within_study()

// Undoing an opening brings back a plan that's still on the shelf. There's no use in offering it
// while it's open, but once it's edited, the shelf's copy is another plan and shows again.
pub live reopenable = @shelf.value.plans.filter(kept => kept != @plan)

pub live is_unreadable = @store.is_unreadable or (@store.found is none and @old_store.is_unreadable)
pub live can_undo = @history.can_undo()
pub live can_redo = @history.can_redo()

fn forget_history() {
  @history.clear()
  @last_topic = none
}

fn open_version() -> Version { Version { plan: @plan, step: @last_step } }

// Changes in a row that have the same topic, such as the letters of a name, are undone as one.
pub fn change(make_change: fn(edit Plan), topic: Str? = none) {
  @store.read_again()
  var changed = copy @plan
  make_change(edit changed)
  if changed == @plan { return }

  new_topic = topic.map(it => Text(it))
  if new_topic is none or new_topic != @last_topic { @history.record(open_version()) }
  switch_to(Version { plan: changed, step: :editing }, topic: new_topic)
}

pub fn open(opened: Plan) {
  @store.read_again()
  @shelf.read_again()
  if opened == @plan { return }

  step: Step = if @reopenable.has(opened) { :reopening } else { :opening }
  shelve(step.when_done, opened)
  @history.record(open_version())
  switch_to(Version { plan: opened, step })
}

pub fn undo() {
  @store.read_again()
  var earlier = open_version()
  if not @history.undo(edit earlier) { return }
  shelve(@last_step.when_undone, earlier.plan)
  switch_to(earlier)
}

pub fn redo() {
  @store.read_again()
  var later = open_version()
  if not @history.redo(edit later) { return }
  shelve(later.step.when_done, later.plan)
  switch_to(later)
}

fn shelve(shelving: Shelving, next: Plan) {
  match shelving {
    :nothing => {}
    :keep => if plan_worth_keeping() is some(latest) { @shelf.change(it => it.keep(latest)) }
    :exchange => {
      latest = plan_worth_keeping()
      @shelf.change(it => it.exchange(next, latest))
    }
  }
}

// The open plan, unless it's one that the menu offers anyway.
fn plan_worth_keeping() -> Plan? {
  is_stock = @plan == Plan.empty() or Example.all.any(example => example.plan() == @plan)
  if is_stock { none } else { @plan }
}

// Only a change has a topic, so none joins a step that was undone, redone or opened.
fn switch_to(version: Version, topic: Text? = none) {
  @last_step = version.step
  @last_topic = topic
  @store.set(version.plan)
}
