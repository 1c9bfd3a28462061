// The channel table, with lengths on the cap size that's chosen.
import icons { Icon }
import extra/data_table { DataTable }
import ../rules/limits
import ../rules/report
import ../state/files
import ../state/findings
import ../state/workspace
import ./size_chart { SizeSelect }

pub view ChannelTable() {
  live rows = report.channel_rows(workspace.plan)
  live columns = [
    data_table.column("number", "Channel"),
    data_table.column("source", "Source"),
    data_table.column("source_holder", "Source holder"),
    data_table.column("detector", "Detector"),
    data_table.column("detector_holder", "Detector holder"),
    data_table.column("length", "Length (mm)", numeric: true),
    data_table.column("group", "Flashing group", numeric: true),
    data_table.column("senses", "Senses"),
    data_table.column("usable_at", "Usable at"),
  ]
  live table = data_table.table(@rows, row => "{row.number}", @columns, default_sort: "number")

  <main class="flow">
    <header>
      <hgroup>
        <h2>"Channel table"</h2>
        <p>
          "{@rows.size.with_noun("channel", "channels")} of {workspace.plan.limits.shortest} to "
          "{workspace.plan.limits.longest} mm, measured along the head's curve."
          if findings.every_cap_notice is some(notice) {
            " They're for {findings.caps_named}, with {notice}. The lengths are at {findings.size} cm."
          }
        </p>
        if findings.safe_notice is some(notice) { <p><b class="safe-sizes">{notice}</b></p> }
      </hgroup>
      <div class="row">
        <SizeSelect/>
        <button class="primary" disabled={@rows.is_empty()} on.click={files.download_channels()}>
          <Icon name={icons.download}/>
          "Download CSV"
        </button>
      </div>
    </header>
    if @rows.is_empty() {
      <p class="empty">
        caps = if findings.study is none { "this cap" } else { "any of the study's caps" }
        "No source and detector are at a usable distance on {caps}. Place some under Design."
      </p>
    } else {
      <DataTable table={@table} label="Channels">
        view cell(row, field) {
          if field == "length" and limits.fault(row.fit) is some(fault) {
            <span>"{row.length} " <span class="badge warning">{fault}</span></span>
          } else {
            "{@table.cell_text(row, field)}"
          }
        }
      </DataTable>
    }
  </main>
}
