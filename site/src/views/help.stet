// How the page works, and its keys.
import icons { Icon }
import widgets/dialog
import widgets/shortcuts
import ../state/keyboard

pub view HelpButton() {
  var is_open = false

  <button class="ghost icon" aria-label="Help" data-tip="Help" on.click={@is_open = true}>
    <Icon name={icons.circle_question_mark}/>
  </button>
  if @is_open {
    <dialog.Dialog class="help" aria-label="How it works" on.close={@is_open = false}>
      <header>
        <h2>"How it works"</h2>
        <button class="ghost icon" aria-label="Close" on.click={@is_open = false}>
          <Icon name={icons.x}/>
        </button>
      </header>
      <div class="columns">
        <Explanation/>
        <section>
          <h3>"Keys"</h3>
          <p>
            "On the head, the arrows go from holder to holder, and Shift with an arrow carries a sensor along. "
            "Enter uses the tool, and Delete takes a sensor out. "
            "With Outline, press Enter at each corner, and then at the first again."
          </p>
          <shortcuts.Sheet commands={keyboard.commands}/>
        </section>
      </div>
    </dialog.Dialog>
  }
}

view Explanation() {
  <section>
    <h3>"Channels"</h3>
    <p>
      "In fNIRS, a source shines infrared light into the scalp, and a detector a few centimeters away picks up "
      "what comes back from the brain. Every source and detector at the right distance make a channel."
    </p>
    <h3>"Coverage"</h3>
    <p>
      "A channel counts as sensing the round patch between its two sensors. "
      "The parts of your regions that no patch covers are gaps."
    </p>
    <h3>"Flashing groups"</h3>
    <p>
      "A detector can't tell two sources apart, so those whose light reaches it take turns. "
      "Twins are sources in opposite holders, such as C3 and C4. They can be made to flash together, "
      "unless both reach one detector."
    </p>
    <h3>"Study"</h3>
    <p>
      "A study is a range of cap sizes that share one channel list and one flashing order. "
      "A pair is a channel if it's usable on any of them, and a spot is covered if all of them sense it."
    </p>
    <h3>"The model"</h3>
    <p>
      "The cap has 128 holders of the 10-5 system, on a sphere. No real head is one, "
      "so check the distances on your own cap before you record."
    </p>
  </section>
}
