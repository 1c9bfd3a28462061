// Which flashing group is lit on the head, while that panel is open.
import ../rules/holders { Holder }
import ./findings
import ./panels

var step = 0
pub var is_playing = false

live is_shown = panels.panel == :flashing and not findings.groups.is_empty()

// An edit can leave fewer groups than there were, so the step wraps around.
pub live lit_group: Int? = if @is_shown { @step % findings.groups.size } else { none }

pub live lit_sources: List<Holder> = if @lit_group is some(index) {
  findings.groups[index]
} else {
  []
}

// A real instrument runs far faster, but this is slow enough to follow and not to flicker.
task play {
  run while @is_playing and @is_shown

  loop {
    await sleep(1s)
    @step = (@lit_group else 0) + 1
  }
}

pub fn toggle() { @is_playing = not @is_playing }

pub fn show(group: Int) {
  @step = group
  @is_playing = false
}
