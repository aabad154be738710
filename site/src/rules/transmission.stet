// The transmission table, as files for a spreadsheet or for the car's firmware.
import ./csv_file { as_csv, reads_as }
import ./fraction { is_rounded }
import ./plan { Plan, a_name_means_one_sensor }
import ./report { Report, assess, sends_known_sensors, the_radio_follows_the_outline }
import ./rotation { Slot, sender }
import ./sensor { Sensor, channel_of_id, milliseconds }
import ./sensor_names { idle_name }

pub type Format = spreadsheet | c_header

pub fn exported(report: Report, format: Format) -> Text {
  claim if format is :spreadsheet { reads_as(result, rows_of(report)) }
  claim if format is :c_header { is_header_of(result, report) }

  match format {
    :spreadsheet => as_csv(rows_of(report))
    :c_header => as_c_header(report)
  }
}

// A sensor keeps its channel number when others are added or deleted, and 0 marks an idle slot.
fn channel_number(slot: Slot) -> Int {
  if slot is :sensor(id) { channel_of_id(id) } else { 0 }
}

// After the headings, there's one row for each slot, in order.
fn rows_of(report: Report) -> List<List<Text>> {
  claim result.size == report.slots.size + 1
    and result[0] == ["slot", "starts_at_ms", "channel", "sensor"]
    and every at in 1..result.size { is_row_of(result[at], at - 1, report) }

  var rows: List<List<Text>> = [["slot", "starts_at_ms", "channel", "sensor"]]
  for at in 0..report.slots.size { rows.push(row_of(at, report)) }
  rows
}

fn row_of(at: Size, report: Report) -> List<Text> {
  require at < report.slots.size
  claim is_row_of(result, at, report)

  slot = report.slots[at]
  name = report.sensor_in(slot)?.name else idle_name
  ["{at + 1}", milliseconds(at, report.link, :down), "{channel_number(slot)}", name]
}

// Slots are counted from 1, and their times are rounded down to a hundredth of a millisecond.
spec fn is_row_of(row: [Text], at: Size, report: Report) -> Bool {
  at < report.slots.size
    and row.size == 4
    and parsed_int(row[0]) == at + 1
    and is_rounded(row[1], at * 1000, report.link, :down)
    and match report.slots[at] {
      :idle => row[2] == "0" and row[3] == "idle"
      :sensor(id) => parsed_int(row[2]) == id + 1
        and if report.channel(id) is some(channel) { row[3] == channel.sensor.name }
    }
}

// The header begins with the link's speed and the table's length, and ends with the table.
spec fn is_header_of(text: Str, report: Report) -> Bool {
  text.starts_with(
    c_opening
      + "#define TELEMETRY_SLOTS_PER_SECOND {report.link}\n"
      + "#define TELEMETRY_CYCLE_LENGTH {report.slots.size}\n"
  ) and text.ends_with("table[TELEMETRY_CYCLE_LENGTH] = \{{c_table(report.slots)}\n};\n")
}

const c_opening = """
  /* Send telemetry_table[n % TELEMETRY_CYCLE_LENGTH] in slot n, counting from 0. */
  #pragma once


  """

fn as_c_header(report: Report) -> Text {
  claim is_header_of(result, report)

  channels = report.channels.map(it => "  {c_name(it.sensor)} = {it.sensor.channel()},")
  """
    {c_opening}#define TELEMETRY_SLOTS_PER_SECOND {report.link}
    #define TELEMETRY_CYCLE_LENGTH {report.slots.size}

    enum telemetry_channel \{
    {(["  TELEMETRY_IDLE = 0,"] + channels).join("\n")}
    };

    static const unsigned char telemetry_table[TELEMETRY_CYCLE_LENGTH] = \{{c_table(report.slots)}
    };

    """
}

// Each slot's channel number and a comma, with twelve to a line.
fn c_table(slots: [Slot]) -> Text {
  claim result.word_list() == slots.map(slot => c_item(slot))

  var text = ""
  for at, slot in slots {
    invariant text.word_list() == slots[..at].map(done => c_item(done))

    text.add(if at % 12 == 0 { "\n  " } else { " " })
    text.add("{channel_number(slot)},".pad_start(3))
  }

  text
}

spec fn c_item(slot: Slot) -> List<u8> {
  match slot {
    :sensor(id) => signed_decimal(id + 1) + ","
    :idle => "0,"
  }
}

// The number keeps two sensors apart, even if their names differ only in what C can't spell.
fn c_name(sensor: Sensor) -> Text {
  spelled = sensor.name.upper_ascii().bytes
    .map(byte => if byte is 'A'..='Z' | '0'..='9' { byte } else { ' ' })
  var name = "TELEMETRY_{sensor.channel()}"
  for word in spelled.words() { name.add("_{word.utf8_lossy()}") }
  name
}

// The harm is a table that has the car send something other than what was planned. This is about
// the rotating groups themselves, to the table's end, and forever if it's a whole number of cycles.
pub proof fn a_row_names_what_is_sent(plan: Plan, turn: Size) {
  claim if assess(plan) is some(table) and table.can_be_sent() and rows_of(table) returns rows {
    size = plan.table_size else table.cycle
    rows.size == size + 1
      and if turn < size or size % table.cycle == 0 {
        names(rows[turn % size + 1], sender(plan.outline, turn), plan)
      }
  }

  if assess(plan) is some(table) and table.can_be_sent() and rows_of(table) returns rows {
    at = turn % table.slots.size
    the_radio_follows_the_outline(plan, turn)
    prove is_row_of(rows[at + 1], at, table)
    has_a_channel(plan, table, turn)
  }
}

spec fn names(row: [Text], slot: Slot, plan: Plan) -> Bool {
  row.size == 4 and match slot {
    :idle => row[2] == "0" and row[3] == "idle"
    :sensor(id) => parsed_int(row[2]) == id + 1
      and row[3] != "idle"
      and every sensor in plan.sensors { (sensor.name == row[3]) == (sensor.id == id) }
  }
}

// The rest of this file is proof.

proof fn has_a_channel(plan: Plan, report: Report, turn: Size) {
  require report.channels.size == plan.sensors.size
  require every at, channel in report.channels { channel.sensor == plan.sensors[at] }
  claim if sender(plan.outline, turn) is :sensor(id) {
    report.channel(id) is some(channel)
      and channel.sensor.name != "idle"
      and every sensor in plan.sensors { (sensor.name == channel.sensor.name) == (sensor.id == id) }
  }

  sends_known_sensors(plan.outline, plan.sensors, turn)
  if sender(plan.outline, turn) is :sensor(id)
      and report.channels.find_where(it => it.sensor.id == id) is some(own) {
    // Its name is neither "idle" nor another sensor's.
    a_name_means_one_sensor(plan, own, own)
    prove every other in 0..plan.sensors.size {
      if plan.sensors[other].name == plan.sensors[own].name { other == own }
    }
  }
}
