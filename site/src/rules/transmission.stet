// The transmission table, as files for a spreadsheet or for the car's firmware.
import csv
import ./plan { idle_name }
import ./report { Report }
import ./rotation { Slot }
import ./sensor { Sensor, milliseconds }

pub table Format | label: Str | file_name: Str           | language: Str {
  spreadsheet    | "CSV"      | "transmission-table.csv" | "csv"
  c_header       | "C header" | "transmission_table.h"   | "c"
}

pub fn exported(report: Report, format: Format) -> Text {
  match format {
    :spreadsheet => as_csv(report)
    :c_header => as_c_header(report)
  }
}

// A sensor keeps its channel number when others are added or deleted, and 0 marks an idle slot.
fn channel_number(slot: Slot) -> Int {
  if slot is :sensor(id) { id + 1 } else { 0 }
}

fn as_csv(report: Report) -> Text {
  var out = csv.Writer.for_people(',')
  out.write_row(["slot", "starts_at_ms", "channel", "sensor"])
  for at, slot in report.slots {
    start = milliseconds(at, report.link, :down)
    name = report.sensor_in(slot)?.name else idle_name
    out.write_row(["{at + 1}", start, "{channel_number(slot)}", name])
  }

  out.take_text()
}

fn as_c_header(report: Report) -> Text {
  channels =
    report.channels.map(it => "  {c_name(it.sensor)} = {channel_number(:sensor(it.sensor.id))},")
  var rows = List<Text>()
  for row in report.slots.chunks(12) {
    rows.push("  " + row.map(slot => "{channel_number(slot)},".pad_start(3)).join(" "))
  }

  """
    /* Send telemetry_table[n % TELEMETRY_CYCLE_LENGTH] in slot n, counting from 0. */
    #pragma once

    #define TELEMETRY_SLOTS_PER_SECOND {report.link}
    #define TELEMETRY_CYCLE_LENGTH {report.slots.size}

    enum telemetry_channel \{
    {(["  TELEMETRY_IDLE = 0,"] + channels).join("\n")}
    };

    static const unsigned char telemetry_table[TELEMETRY_CYCLE_LENGTH] = \{
    {rows.join("\n")}
    };

    """
}

// The number keeps two sensors apart, even if their names differ only in what C can't spell.
fn c_name(sensor: Sensor) -> Text {
  spelled = sensor.name.upper_ascii().bytes
    .map(byte => if byte is 'A'..='Z' | '0'..='9' { byte } else { ' ' })
  var name = "TELEMETRY_{channel_number(:sensor(sensor.id))}"
  for word in spelled.words() { name.add("_{word.utf8_lossy()}") }
  name
}
