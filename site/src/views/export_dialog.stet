// Shows the transmission table or the channel list as a file, to copy or download.
import browser
import icons { Icon }
import extra/code_view
import widgets/dialog
import widgets/tabs
import ../rules/channel_list
import ../rules/plan { Plan }
import ../rules/report { Report, assess }
import ../rules/transmission
import ../workspace
import ./number_fields { TableSizeField }
import ./words

table Choice   | label: Str     | title: Str           | file_name: Str           | language: Str {
  table_csv    | "CSV"          | "Transmission table" | "transmission-table.csv" | "csv"
  table_header | "C header"     | "Transmission table" | "transmission_table.h"   | "c"
  list_csv     | "Channel list" | "Channel list"       | "channel-list.csv"       | "csv"
}

fn contents(choice: Choice, report: Report?) -> Text {
  if choice is :list_csv { return channel_list.exported(workspace.current, report) }
  table = report else panic("the table is only offered if there is one")
  transmission.exported(table, if choice is :table_csv { :spreadsheet } else { :c_header })
}

// There's no report while the cycle is too long to unroll.
pub view ExportDialog(report: Report?, on.close) {
  var picked = Choice.table_csv

  // A new Download button mustn't take the focus from the size's field.
  var has_visited_size = false

  live has_table = report?.can_be_sent() == true
  live shown = if @has_table { @picked } else { Choice.list_csv }
  live text = contents(@shown, report)
  live failing = report?.channels.filter(it => not it.passes()).map(it => it.sensor.name) else []
  live judged = match (@shown, report?.sizing) {
    (:table_csv | :table_header, _) => "This table"
    (:list_csv, some(:fits(_))) => "The table"
    else => "The outline"
  }

  <dialog.Dialog
    class="export"
    aria-label="Export the {@shown.title.lower_ascii()}"
    on.close={on.close()}
  >
    <h2>{@shown.title}</h2>
    <div class="parts">
      <label class="table-size" on.focusin={@has_visited_size = true}>
        "Table size"
        <TableSizeField/>
        <span class="muted">"slots, or blank for one cycle"</span>
      </label>
      <tabs.Tabs
        id="format"
        aria-label="Format"
        items={Choice.all.filter(choice => choice is :list_csv or @has_table)}
        selected={@shown}
        on.select={@picked = value}
      >
        view label(choice) { {choice.label} }
      </tabs.Tabs>
      <tabs.Panel id="format" class="file">
        <code_view.Code
          key={@has_table}
          text={@text}
          language={@shown.language}
          title={@shown.file_name}
          line_numbers={false}
        />
      </tabs.Panel>
      if report is some(found) and found.sizing is :too_small(size) {
        <p class="alert danger" role="alert">
          "One cycle takes {found.cycle.with_commas()} slots, and the table size is"
          " {size.with_commas()}, so the transmission table can't be exported."
        </p>
      }
      if report is none {
        <p class="alert warning" role="alert">
          "The cycle is too long to measure, so this list has no figures or verdicts, and the"
          " transmission table can't be exported."
        </p>
      } else if not @failing.is_empty() {
        <p class="alert warning" role="alert">
          "{@judged} doesn't meet the needs of: {@failing.join(", ")}."
        </p>
      }
      if report is some(found) and found.slots.size % found.cycle != 0 {
        <CutShort table={found}/>
      }
    </div>
    <footer>
      <button on.click={on.close()}>"Close"</button>

      // A press can set a size that's too small. The key makes a new button then, so that a click
      // meant for the table doesn't get the channel list.
      <button
        key={@has_table}
        class="primary"
        autofocus={not @has_visited_size}
        on.click={Files.download(File([@text], @shown.file_name))}
      >
        <Icon name={icons.download}/>"Download"
      </button>
    </footer>
  </dialog.Dialog>
}

// Says which sensors the size is to blame for, since whole cycles would pass them.
view CutShort(table: Report) {
  cycle = assess(Plan { ..workspace.current, table_size: none }) else return

  <div class="alert warning cut-short" role="status">
    <div>
      <p>
        "The table's last cycle stops after {(table.slots.size % table.cycle).with_commas()} of its"
        " {table.cycle.with_commas()} slots, so its rates and gaps can differ from those of whole cycles."
      </p>
      <ul>
        for at, now in table.channels key now.sensor.id {
          was = cycle.channels[at]
          if now.passes() or not was.passes() { continue }
          <li>
            "{now.sensor.name} fails only in the table: {words.change_text(was, now, table.link)}"
          </li>
        }
      </ul>
    </div>
  </div>
}
