// The files that the page writes.
import ../rules/report
import ./workspace

pub fn download_channels() {
  // Excel only reads a file as UTF-8 if it begins with this mark.
  download(
    "\u{feff}{report.channel_csv(workspace.plan)}",
    "channels-{workspace.plan.size}cm.csv",
    "text/csv",
  )
}

fn download(text: Str, ending: Str, content_type: Str) {
  Files.download(
    Files.from_bytes("{workspace.plan.file_stem()}-{ending}", content_type, text.bytes)
  )
}
