// Setting, changing and removing the study.
import widgets/dialog
import ../rules/cap { CapSize }
import ../rules/study { Study }
import ../state/workspace

pub view StudySetting() {
  var is_open = false
  live current = workspace.plan.study

  <div class="study">
    <p>
      if @current is some(study) {
        <span class="study-mark"></span>
        <span>"Study of " <b>"{study.size_text()} cm"</b></span>
      } else {
        <span class="muted">"One montage for several sizes?"</span>
      }
    </p>
    <button id="set-study" class="small" on.click={@is_open = true}>
      if @current is none { "Set a study" } else { "Change study" }
    </button>
    if @current is not none {
      <button class="ghost small" aria-label="Remove study" on.click={remove()}>"Remove"</button>
    }
  </div>
  if @is_open {
    <StudyDialog first={@current else around(workspace.plan.size)} on.close={@is_open = false}/>
  }
}

// A first proposal, which keeps the size that's chosen.
fn around(size: CapSize) -> Study {
  near = cap.sizes.filter(other => (other - size).abs() <= 4)
  Study { smallest: near[0], largest: near[near.size - 1] }
}

// Both ends are set at once, so it's one step to undo, and no half-made study moves the chosen
// size.
view StudyDialog(first: Study, on.close) {
  var smallest = first.smallest
  var largest = first.largest

  fn submit() {
    if @smallest >= @largest { return }
    set(Study { smallest: @smallest, largest: @largest })
    on.close()
  }

  <dialog.Dialog aria-label="Study" on.close={on.close()}>
    <form on.submit={submit()}>
      <h2>"The study's caps"</h2>
      <p class="muted">
        "These two and every size between share one channel list and one flashing order."
      </p>
      <div class="ends">
        <End label="Smallest cap" size={edit @smallest}/>
        <End label="Largest cap" size={edit @largest}/>
      </div>
      if @smallest >= @largest {
        <p class="danger" role="alert">"The smallest has to be less than the largest."</p>
      }
      <footer>
        <button type="button" on.click={on.close()}>"Cancel"</button>
        <button class="primary" disabled={@smallest >= @largest}>"Set study"</button>
      </footer>
    </form>
  </dialog.Dialog>
}

view End(label: Str, edit size: CapSize) {
  <label>
    {label}
    <select value={edit @size}>
      for choice in cap.sizes { <option value={choice}>"{choice} cm"</option> }
    </select>
  </label>
}

fn set(study: Study?) { workspace.change(it => it = it.with_study(study)) }

fn remove() {
  set(none)
  Window.focus("set-study")
}
