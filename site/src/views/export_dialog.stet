// Shows the transmission table as a file, to copy or download.
import browser
import icons { Icon }
import extra/code_view
import widgets/dialog
import widgets/tabs
import ../rules/report { Report }
import ../rules/transmission { Format }

pub view ExportDialog(report: Report, on.close) {
  var format = Format.spreadsheet

  live text = transmission.exported(report, @format)
  live failing = report.channels.filter(it => not it.passes()).map(it => it.sensor.name)

  <dialog.Dialog class="export" aria-label="Export the transmission table" on.close={on.close()}>
    <h2>"Transmission table"</h2>
    <div class="stack">
      if not @failing.is_empty() {
        <p class="alert warning" role="alert">
          "This table doesn't meet the needs of: {@failing.join(", ")}."
        </p>
      }
      <tabs.Tabs
        id="format"
        aria-label="Format"
        items={Format.all}
        selected={@format}
        on.select={@format = value}
      >
        view label(choice) { {choice.label} }
      </tabs.Tabs>
      <tabs.Panel id="format">
        <code_view.Code
          text={@text}
          language={@format.language}
          title={@format.file_name}
          line_numbers={false}
        />
      </tabs.Panel>
    </div>
    <footer>
      <button on.click={on.close()}>"Close"</button>
      <button class="primary" autofocus on.click={Files.download(File([@text], @format.file_name))}>
        <Icon name={icons.download}/>"Download"
      </button>
    </footer>
  </dialog.Dialog>
}
