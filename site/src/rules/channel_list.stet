// The channel list, as a file for a spreadsheet: each sensor's needs, figures and verdict.
import unicode
import ./csv_file { as_csv, reads_as }
import ./describe { verdict_text }
import ./fraction { is_rounded }
import ./plan { Plan }
import ./report { Channel, Report }
import ./sensor { LinkRate, Sensor, milliseconds, written }

const headings: List<Text> = [
  "channel", "sensor", "min_rate_hz", "max_gap_ms", "rate_hz", "longest_gap_ms", "verdict",
]

// There's no report while the cycle is too long to unroll.
pub fn exported(plan: Plan, report: Report?) -> Text {
  claim reads_as(result, rows_of(plan, report))

  // The list may come back from the spreadsheet, which mustn't change a name such as 007.
  as_csv(rows_of(plan, report), columns: [:general, :words])
}

// After the headings, there's one row for each sensor, in channel order.
fn rows_of(plan: Plan, report: Report?) -> List<List<Text>> {
  spec in_order = plan.sensors.sorted_by(sensor => sensor.id)
  claim result.size == in_order.size + 1 and result[0] == headings
  claim every at in 1..result.size { is_row_of(result[at], in_order[at - 1], report) }

  var rows: List<List<Text>> = [headings]
  for sensor in plan.sensors.sorted_by(sensor => sensor.id) { rows.push(row_of(sensor, report)) }
  rows
}

// A space at the start of a name could hide a formula from the writer, and matching ignores it.
fn row_of(sensor: Sensor, report: Report?) -> List<Text> {
  claim is_row_of(result, sensor, report)

  (channel, name) = ("{sensor.channel()}", Text(unicode.trim(sensor.name)))
  (rate, gap, verdict) = findings(sensor, report)
  [channel, name, written(sensor.min_rate), written(sensor.max_gap), rate, gap, verdict]
}

fn findings(sensor: Sensor, report: Report?) -> (Text, Text, Text) {
  found = report else return ("", "", "")
  channel = found.channel(sensor.id) else panic("the report is of this plan")
  gap = if channel.gap is some(longest) {
    milliseconds(longest.length, found.link, :up)
  } else {
    ""
  }

  (channel.rate.decimal(:down), gap, verdict_text(channel))
}

spec fn is_row_of(row: [Text], sensor: Sensor, report: Report?) -> Bool {
  row.size == 7
    and parsed_int(row[0]) == sensor.id + 1
    and row[1] == unicode.trim(sensor.name)
    and is_rounded(row[2], sensor.min_rate.units, 10, :down)
    and is_rounded(row[3], sensor.max_gap.units, 10, :down)
    and match report {
      none => row[4] == "" and row[5] == "" and row[6] == ""
      some(found) => found.channel(sensor.id) is some(channel)
        and is_rounded(row[4], channel.rate.top, channel.rate.bottom, :down)
        and row[6] == verdict_text(channel)
        and match channel.gap {
          none => row[5] == ""
          some(gap) => is_rounded(row[5], gap.length * 1000, found.link, :up)
        }
    }
}
