// Shows the transmission table or the channel list as a file, to copy or download.
import browser
import icons { Icon }
import extra/code_view
import widgets/dialog
import widgets/tabs
import ../rules/channel_list
import ../rules/report { Report }
import ../rules/transmission { Format }
import ../workspace
import ./number_fields { TableSizeField }

// A choice with no format is the channel list.
const choices: List<Format?> = Format.all.map(format => some(format)) + [none]

// `report` is of one cycle, and is none while that's too long to unroll. `table` is of what the
// radio would send, and is also none if the cycle doesn't fit.
pub view ExportDialog(report: Report?, table: Report?, on.close) {
  var picked: Format? = Format.spreadsheet

  live format = if table is none { none } else { @picked }
  live title = if @format is none { "Channel list" } else { "Transmission table" }
  live file_name = @format?.file_name else "channel-list.csv"
  live text = if table is some(found) and @format is some(format) {
    transmission.exported(found, format)
  } else {
    channel_list.exported(workspace.current, report)
  }

  live shown = if @format is none { report } else { table }
  live failing = @shown?.channels.filter(it => not it.passes()).map(it => it.sensor.name) else []

  <dialog.Dialog
    class="export"
    aria-label="Export the {@title.lower_ascii()}"
    on.close={on.close()}
  >
    <h2>{@title}</h2>
    <div class="stack">
      <label class="table-size">
        "Table size"
        <TableSizeField/>
        <span class="muted">"slots, or blank for one cycle"</span>
      </label>
      if report is some(cycle) and table is none and workspace.current.table_size is some(size) {
        <p class="alert danger" role="alert">
          "One cycle takes {cycle.slots.size.with_commas()} slots, and the table size is"
          " {size.with_commas()}, so the transmission table can't be exported."
        </p>
      }
      if report is none {
        <p class="alert warning" role="alert">
          "The cycle is too long to measure, so this list has no figures or verdicts, and the"
          " transmission table can't be exported."
        </p>
      } else if not @failing.is_empty() {
        <p class="alert warning" role="alert">
          "{if @format is none { "The outline" } else { "This table" }} doesn't meet the needs of:"
          " {@failing.join(", ")}."
        </p>
      }
      <tabs.Tabs
        id="format"
        aria-label="Format"
        items={choices.filter(choice => choice is none or table is not none)}
        selected={@format}
        on.select={@picked = value}
      >
        view label(choice) { {choice?.label else "Channel list"} }
      </tabs.Tabs>
      <tabs.Panel id="format">
        <code_view.Code
          text={@text}
          language={@format?.language else "csv"}
          title={@file_name}
          line_numbers={false}
        />
      </tabs.Panel>
    </div>
    <footer>
      <button on.click={on.close()}>"Close"</button>
      <button class="primary" autofocus on.click={Files.download(File([@text], @file_name))}>
        <Icon name={icons.download}/>"Download"
      </button>
    </footer>
  </dialog.Dialog>
}
