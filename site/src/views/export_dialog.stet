// Shows the transmission table or the channel list as a file, to copy or download.
import browser
import icons { Icon }
import extra/code_view
import widgets/dialog
import widgets/tabs
import ../rules/channel_list
import ../rules/plan { Plan }
import ../rules/report { Report, assess }
import ../rules/transmission { Format }
import ../workspace
import ./number_fields { TableSizeField }
import ./words

// A choice with no format is the channel list.
const choices: List<Format?> = Format.all.map(format => some(format)) + [none]

// There's no report while the cycle is too long to unroll.
pub view ExportDialog(report: Report?, on.close) {
  var picked: Format? = Format.spreadsheet

  // A new Download button mustn't take the focus from the size's field.
  var has_visited_size = false

  live has_table = report?.can_be_sent() == true
  live format = if @has_table { @picked } else { none }
  live title = if @format is none { "Channel list" } else { "Transmission table" }
  live file_name = @format?.file_name else "channel-list.csv"
  live text = if report is some(found) and @format is some(format) {
    transmission.exported(found, format)
  } else {
    channel_list.exported(workspace.current, report)
  }

  live failing = report?.channels.filter(it => not it.passes()).map(it => it.sensor.name) else []
  live judged = match (@format, report?.sizing) {
    (some(_), _) => "This table"
    (none, some(:fits(_))) => "The table"
    else => "The outline"
  }

  <dialog.Dialog
    class="export"
    aria-label="Export the {@title.lower_ascii()}"
    on.close={on.close()}
  >
    <h2>{@title}</h2>
    <div class="parts">
      <label class="table-size" on.focusin={@has_visited_size = true}>
        "Table size"
        <TableSizeField/>
        <span class="muted">"slots, or blank for one cycle"</span>
      </label>
      <tabs.Tabs
        id="format"
        aria-label="Format"
        items={choices.filter(choice => choice is none or @has_table)}
        selected={@format}
        on.select={@picked = value}
      >
        view label(choice) { {choice?.label else "Channel list"} }
      </tabs.Tabs>
      <tabs.Panel id="format" class="file">
        <code_view.Code
          key={@has_table}
          text={@text}
          language={@format?.language else "csv"}
          title={@file_name}
          line_numbers={false}
        />
      </tabs.Panel>
      if report is some(found) and found.sizing is :too_small(size) {
        <p class="alert danger" role="alert">
          "One cycle takes {found.cycle.with_commas()} slots, and the table size is"
          " {size.with_commas()}, so the transmission table can't be exported."
        </p>
      }
      if report is none {
        <p class="alert warning" role="alert">
          "The cycle is too long to measure, so this list has no figures or verdicts, and the"
          " transmission table can't be exported."
        </p>
      } else if not @failing.is_empty() {
        <p class="alert warning" role="alert">
          "{@judged} doesn't meet the needs of: {@failing.join(", ")}."
        </p>
      }
      if report is some(found) and found.slots.size % found.cycle != 0 {
        <CutShort table={found}/>
      }
    </div>
    <footer>
      <button on.click={on.close()}>"Close"</button>

      // A press can set a size that's too small. The key makes a new button then, so that a click
      // meant for the table doesn't get the channel list.
      <button
        key={@has_table}
        class="primary"
        autofocus={not @has_visited_size}
        on.click={Files.download(File([@text], @file_name))}
      >
        <Icon name={icons.download}/>"Download"
      </button>
    </footer>
  </dialog.Dialog>
}

// Says which sensors the size is to blame for, since whole cycles would pass them.
view CutShort(table: Report) {
  cycle = assess(Plan { ..workspace.current, table_size: none }) else return

  <div class="alert warning cut-short" role="status">
    <div>
      <p>
        "The table's last cycle stops after {(table.slots.size % table.cycle).with_commas()} of its"
        " {table.cycle.with_commas()} slots, so its rates and gaps can differ from those of whole cycles."
      </p>
      <ul>
        for at, now in table.channels key now.sensor.id {
          was = cycle.channels[at]
          if now.passes() or not was.passes() { continue }
          <li>
            "{now.sensor.name} fails only in the table: {words.change_text(was, now, table.link)}"
          </li>
        }
      </ul>
    </div>
  </div>
}
