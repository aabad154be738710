// The table that compares what each sensor gets with what it needs.
import fields
import icons
import markup
import text_search
import extra/data_table { column }
import ../rules/fraction { Fraction }
import ../rules/outline { SensorId }
import ../rules/report { Channel, Report }
import ../rules/sensor { Sensor }
import ../selection
import ../workspace
import ./lane { Lane }
import ./number_fields { NeedField }
import ./sensor_dialog { edit_sensor }
import ./tool_button { ToolButton }
import ./verdict { Verdict }
import ./words

// The table sorts by these, and each cell is drawn from the sensor or its channel.
data Row {
  id: SensorId,
  name: Text,
  channel: Int,
  share: Int = 0,
  rate: Int = 0,
  gap: Int = 0,
  passes: Bool = false,
}

Row is fields.Fields

// With no report, the columns that would sort by the other fields aren't there.
fn row_of(sensor: Sensor, report: Report?) -> Row {
  row = Row { id: sensor.id, name: sensor.name, channel: sensor.channel() }
  channel = report?.channel(sensor.id) else return row
  Row {
    ..row,
    share: channel.turns,
    rate: channel.turns,
    gap: channel.gap?.length else Int.max_value(),
    passes: channel.passes(),
  }
}

fn is_measured(field: Str) -> Bool { field is "passes" | "share" | "rate" | "gap" | "lane" }

// There's no report while the cycle is too long to unroll. Only the sensors whose names
// have `sought` in them are listed.
pub view Channels(report: Report?, sought: Str) {
  live lane_title = if report is some(found) { words.measured_title(found) } else { "" }
  live columns = [
    column("name", "Sensor", width: 164),
    column("channel", "Channel", width: 92, numeric: true),
    column("passes", "Verdict", width: 94),
    column("share", "Share", width: 78, numeric: true),
    column("rate", "Rate", width: 90, numeric: true),
    column("min_rate", "Needs", sortable: false, width: 112, has_data: false),
    column("gap", "Longest gap", width: 108, numeric: true),
    column(
      "max_gap",
      "Allows",
      sortable: false,
      width: if report is none { none } else { 112 },
      has_data: false,
    ),
    column("lane", @lane_title, sortable: false, cell_class: "lane-cell", has_data: false),
    data_table.actions_column("Edit", width: 48),
  ].filter(it => report is not none or not is_measured(it.field))
  live rows = workspace.current.sensors
    .filter(sensor => text_search.contains(sensor.name, sought))
    .map(sensor => row_of(sensor, report))
  live table = data_table.table(@rows, row => "{row.id}", @columns, is_paged: false)

  <data_table.Table
    table={@table}
    label="Channels"
    empty={
      if workspace.current.sensors.is_empty() {
        "There are no sensors yet."
      } else {
        "No sensor has that in its name."
      }
    }
    class="channels"
    cards={false}
  >
    view cell(row, field) {
      if workspace.current.sensor(row.id) is some(sensor) {
        <div class="toned" data-field={markup.attribute_text(field)} style.--hue={sensor.hue}>
          if (field == "name" or is_measured(field))
              and report is some(found)
              and found.channel(row.id) is some(channel) {
            <MeasuredCell channel={channel} report={found} field={field}/>
          } else {
            <SensorCell sensor={sensor} field={field}/>
          }
        </div>
      }
    }
  </data_table.Table>
  if report is some(found) { <Budget report={found}/> }
}

view SensorCell(sensor: Sensor, field: Str) {
  match field {
    "name" => <span class="sensor-name">{sensor.name}</span>
    "channel" => "{sensor.channel()}"
    "min_rate" => <label class="need">
      "≥"
      <NeedField key={sensor.id} sensor={sensor} need={:rate}/>
      "Hz"
    </label>
    "max_gap" => <label class="need">
      "≤"
      <NeedField key={sensor.id} sensor={sensor} need={:gap}/>
      "ms"
    </label>
    "actions" => <ToolButton
      label="Edit {sensor.name}"
      icon={icons.pencil}
      on.click={edit_sensor(sensor.id)}
    />
    else => {}
  }
}

view MeasuredCell(channel: Channel, report: Report, field: Str) {
  sensor = channel.sensor
  share_tip = "{channel.turns} of {report.slots.size} slots"
  rate_tip = "Exactly {channel.rate.exact()} Hz"
  gap_tip = words.gap_place(channel, report)

  // The figures can't take the focus, so the name has their tooltips too.
  match field {
    "name" => <button
      class="plain sensor-name"
      data-tip="Share: {share_tip}. Rate: {rate_tip}. Longest gap: {gap_tip}."
      aria-pressed={selection.channel?.sensor.id == sensor.id}
      on.click={selection.pick_sensor(sensor.id)}
    >
      {sensor.name}
    </button>
    "passes" => <Verdict channel={channel}/>
    "share" => <span data-tip={share_tip}>{channel.share.exact()}</span>
    "rate" => <span class.missed={not channel.is_rate_met} data-tip={rate_tip}>
      {words.rate_text(channel)}
    </span>
    "gap" => <span class.missed={not channel.is_gap_met} data-tip={gap_tip}>
      {words.gap_text(channel, report.link)}
    </span>
    else => <Lane channel={channel} report={report}/>
  }
}

// Shows that the shares fill the link. The total is added up here, and isn't just written as 1.
view Budget(report: Report) {
  used = report.channels.sum(channel => Int(channel.turns))
  total = report.slots.size

  <div class="budget">
    <div class="shares" aria-hidden="true">
      for channel in report.channels if channel.turns > 0 key channel.sensor.id {
        <i
          class="toned"
          style.--hue={channel.sensor.hue}
          style.flex-grow={channel.turns}
          data-tip="{channel.sensor.name}: {channel.share.exact()}"
        ></i>
      }
      if report.idle_slots > 0 { <i class="idle" style.flex-grow={report.idle_slots}></i> }
    </div>
    <p>
      "Sensors {Fraction(used, total).exact()} + idle {report.idle_share().exact()}"
      " = {Fraction(used + report.idle_slots, total).exact()} link"
    </p>
  </div>
}
