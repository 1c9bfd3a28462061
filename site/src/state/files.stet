// The files that the page writes.
import ../rules/comparison
import ../rules/report
import ./workspace

pub fn download_channels() {
  download_csv(report.channel_csv(workspace.plan), "channels-{workspace.plan.size}cm")
}

pub fn download_sizes() { download_csv(comparison.pair_csv(workspace.plan), "sizes") }

pub fn download_diagram(svg: Str) {
  download(svg, "diagram-{workspace.plan.size}cm.svg", "image/svg+xml")
}

// Excel only reads a file as UTF-8 if it begins with a byte order mark.
fn download_csv(text: Str, name: Str) { download("\u{feff}{text}", "{name}.csv", "text/csv") }

fn download(text: Str, ending: Str, content_type: Str) {
  Files.download(
    Files.from_bytes("{workspace.plan.file_stem()}-{ending}", content_type, text.bytes)
  )
}
