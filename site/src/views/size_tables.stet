// How the layout fares at every cap size.
import icons { Icon }
import extra/data_table { Column }
import ../rules/cap { CapSize }
import ../rules/comparison
import ../rules/plan { Plan }
import ../state/files
import ../state/workspace

pub view SizeTables() {
  <main class="flow">
    <header>
      <hgroup>
        <h2>"Every cap size"</h2>
        <p>
          "The same holders are farther apart on a larger head, so pairs come into range and go out of it."
        </p>
      </hgroup>
    </header>
    <Summary/>
    <Pairs/>
  </main>
}

view Summary() {
  live rows = comparison.size_rows(workspace.plan)
  live columns = [
    data_table.column("size", "Cap size"),
    data_table.column("channels", "Channels", numeric: true),
    data_table.column("covered", "Regions covered", numeric: true),
    data_table.column("groups", "Flashing groups", numeric: true),
    data_table.column("too_close", "Pairs too close", numeric: true),
    data_table.column("idle", "Idle sensors", numeric: true),
  ]
  live table = data_table.table(@rows, row => "{row.size}", @columns)

  <data_table.Table id="summary" table={@table} label="Totals at each size" cards={false}>
    view cell(row, field) {
      match field {
        "size" => {
          if workspace.plan.is_in_study(CapSize(row.size)) {
            <span class="badge primary">"Study"</span> " "
          }
          <span class.chosen={row.size == workspace.plan.size}>"{row.size} cm"</span>
        }
        "covered" => if row.covered is some(percent) { "{percent}%" } else { "–" }
        else => "{@table.cell_text(row, field)}"
      }
    }
  </data_table.Table>
}

fn pair_columns(open: Plan) -> List<Column> {
  names: List<Column> = [data_table.column("pair", "Pair"), data_table.column("holders", "Holders")]
  names + List.filled_by(cap.sizes.size, i => {
    mark = if open.is_in_study(cap.sizes[i]) { " (study)" } else { "" }
    data_table.column("lengths.{i}", "{cap.sizes[i]} cm{mark}", numeric: true, has_data: false)
  })
}

view Pairs() {
  live rows = comparison.pair_rows(workspace.plan)
  live columns = pair_columns(workspace.plan)
  live table = data_table.table(@rows, row => row.pair, @columns)

  <section>
    <header>
      <hgroup>
        <h2>"Each pair's length, in millimeters"</h2>
        <p>
          <span class="length usable">"Usable"</span> " "
          <span class="length too_close">"Too close"</span> " "
          <span class="length too_far">"Too far"</span>
        </p>
      </hgroup>
      <button disabled={@rows.is_empty()} on.click={files.download_sizes()}>
        <Icon name={icons.download}/>
        "Download CSV"
      </button>
    </header>
    <data_table.Table
      id="pairs"
      table={@table}
      label="Lengths at each size"
      empty="No pair is usable at any size."
      cards={false}
    >
      view cell(row, field) {
        if field.strip_prefix("lengths.")?.to_int() is some(i) {
          <span class="length {row.fits[i].name}">"{row.lengths[i]}"</span>
          <span class="sr-only">" {row.fits[i].name.replace("_", " ")}"</span>
        } else {
          "{@table.cell_text(row, field)}"
        }
      }
    </data_table.Table>
    <data_table.Footer table={@table}/>
  </section>
}
