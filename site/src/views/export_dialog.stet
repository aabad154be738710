// Shows the transmission table or the channel list as a file, to copy or download.
import browser
import icons { Icon }
import extra/code_view
import widgets/dialog
import widgets/tabs
import ../rules/channel_list
import ../rules/report { Report }
import ../rules/transmission { Format }
import ../workspace

// A choice with no format is the channel list.
const choices: List<Format?> = Format.all.map(format => some(format)) + [none]

// There's no report, and so no transmission table, while the cycle is too long to unroll.
pub view ExportDialog(report: Report?, on.close) {
  var picked: Format? = Format.spreadsheet

  live format = if report is none { none } else { @picked }
  live title = if @format is none { "Channel list" } else { "Transmission table" }
  live file_name = @format?.file_name else "channel-list.csv"
  live text = if report is some(found) and @format is some(format) {
    transmission.exported(found, format)
  } else {
    channel_list.exported(workspace.current, report)
  }

  live failing = report?.channels.filter(it => not it.passes()).map(it => it.sensor.name) else []

  <dialog.Dialog
    class="export"
    aria-label="Export the {@title.lower_ascii()}"
    on.close={on.close()}
  >
    <h2>{@title}</h2>
    <div class="stack">
      if report is none {
        <p class="alert warning" role="alert">
          "The cycle is too long to measure, so this list has no figures or verdicts, and the"
          " transmission table can't be exported."
        </p>
      } else if not @failing.is_empty() {
        <p class="alert warning" role="alert">
          "{if @format is none { "The outline" } else { "This table" }} doesn't meet the needs of:"
          " {@failing.join(", ")}."
        </p>
      }
      <tabs.Tabs
        id="format"
        aria-label="Format"
        items={choices.filter(choice => choice is none or report is not none)}
        selected={@format}
        on.select={@picked = value}
      >
        view label(choice) { {choice?.label else "Channel list"} }
      </tabs.Tabs>
      <tabs.Panel id="format">
        <code_view.Code
          text={@text}
          language={@format?.language else "csv"}
          title={@file_name}
          line_numbers={false}
        />
      </tabs.Panel>
    </div>
    <footer>
      <button on.click={on.close()}>"Close"</button>
      <button class="primary" autofocus on.click={Files.download(File([@text], @file_name))}>
        <Icon name={icons.download}/>"Download"
      </button>
    </footer>
  </dialog.Dialog>
}
