// The files that the page reads and writes.
import json
import widgets/toasts
import ../rules/comparison
import ../rules/plan { Plan }
import ../rules/refusal
import ../rules/report
import ./editor
import ./workspace

// The largest plan that the page can make is a small part of this.
const most_plan_bytes = 2_000_000

pub action open_plan(file: File) {
  restart if running

  if Files.size(file) > most_plan_bytes { return say_refused(file) }
  text = await Files.read_text(file) else return say_refused(file)
  match refusal.judge(text) {
    :sound(opened) => editor.open(opened.within_study())
    :faulty(reason) => say_refused(file, reason: reason)
    :no_plan => say_refused(file)
  }
}

// A reason stays for longer, since it has to be read with the file in hand.
fn say_refused(file: File, reason: Str? = none) {
  refused = "{Files.name(file)} isn't a cap plan that this page can open."
  match reason {
    some(sentence) => toasts.show("{refused} {sentence}", kind: :error, duration: 20s)
    none => toasts.show(refused, kind: :error)
  }
}

pub fn download_plan() {
  download(json.encode(workspace.plan), "cap.json", "application/json")
}

pub fn download_channels() {
  download_csv(report.channel_csv(workspace.plan), "channels-{sizes_in_name()}")
}

pub fn download_sizes() { download_csv(comparison.pair_csv(workspace.plan), "sizes") }

// A pasted name can hold characters that XML forbids, and one of them makes the whole file invalid.
pub fn download_diagram(svg: Str) {
  var valid = ""
  for letter in svg.chars {
    valid.push_char(if Int(letter) is 0..=0x1f | 0xfffe | 0xffff { ' ' } else { letter })
  }

  download(valid, "diagram-{sizes_in_name()}.svg", "image/svg+xml")
}

// As in "56cm" or "52-60cm".
fn sizes_in_name() -> Text { "{workspace.plan.size_text().replace(" to ", "-")}cm" }

// Excel only reads a file as UTF-8 if it begins with a byte order mark.
fn download_csv(text: Str, name: Str) { download("\u{feff}{text}", "{name}.csv", "text/csv") }

fn download(text: Str, ending: Str, content_type: Str) {
  Files.download(
    Files.from_bytes("{workspace.plan.file_stem()}-{ending}", content_type, text.bytes)
  )
}
