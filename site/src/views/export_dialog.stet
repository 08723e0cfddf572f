import browser
import icons { Icon }
import extra/data_table { column }
import widgets/dialog { Dialog }
import widgets/toasts
import ../rules/report { FrameRate, Row }
import ../state/editor
import ./controls { IconButton }

var frame_rate = FrameRate.web

pub view ExportDialog(on.close) {
  live rows = report.rows(editor.saved_lanes, @frame_rate)

  action copy_rows() {
    skip if running

    is_copied = await Clipboard.write(report.as_csv(@rows))
    toasts.show(if is_copied { "Copied." } else { "This browser wouldn't copy it." })
  }

  <Dialog class="roomy" aria-label="Export" on.close={on.close()}>
    <header>
      <h2>"Export {@rows.size.with_noun("volume point", "volume points")}"</h2>
      <IconButton icon={icons.x} label="Close" on.click={on.close()}/>
    </header>
    <p class="muted">
      "These combine the dips with your own points. Set a keyframe at each, and join them with lines that are straight in decibels."
    </p>
    <Points rows={@rows}/>
    <footer>
      <select aria-label="Frame rate" value={edit @frame_rate}>
        for rate in FrameRate.all {
          <option value={rate.name}>"{rate.label} frames a second"</option>
        }
      </select>
      <button on.click={copy_rows()}>"Copy CSV"</button>
      <button on.click={Files.download(File([report.as_json(@rows)], "volume-points.json"))}>
        "Download JSON"
      </button>
      <button
        class="primary"
        autofocus
        on.click={Files.download(File([report.as_csv(@rows)], "volume-points.csv"))}
      >
        <Icon name={icons.download}/>"Download CSV"
      </button>
    </footer>
  </Dialog>
}

view Points(rows: List<Row>) {
  live columns = [
    column("track", "Track", sortable: false),
    column("seconds", "Seconds", sortable: false),
    column("frame", "Frame", sortable: false),
    column("decibels", "Decibels", sortable: false),
    column("gain", "Gain", sortable: false),
    column("placed", "Placed", sortable: false),
  ]
  live table =
    data_table.table(rows, row => "{row.track_number} {row.seconds}", @columns, is_paged: false)

  <data_table.Table
    table={@table}
    label="Volume points"
    empty="No track has any dips or points yet."
    cards={false}
    style.max-height="50vh"
  >
    view cell(row, field) {
      if field == "placed" and row.placed == :by_hand {
        <span class="by-hand">"◆ By hand"</span>
      } else {
        "{@table.cell_text(row, field)}"
      }
    }
  </data_table.Table>
}
