import csv
import decimal
import ./helpers { Stroke, outline_from, outline_of, outline_with, plan_of, renamed, without }
import ./outline { Item, Name, SensorId }
import ./sensor { LinkRate }
import ./sensor_names { name_fault }

fn example(first_name: Str, format: Format) -> Text {
  plan = without(plan_of(outline_of("a(c-)"), [(1, 1), (1, 1), (1, 1)]), 1)
  exported(
    assess(Plan { ..renamed(plan, 0, first_name), link: 400 }) else panic("it's short"),
    format,
  )
}

test "the CSV has a row for every slot, and marks the idle ones" {
  expect example("Damper, left", :spreadsheet).lines() == [
    "slot,starts_at_ms,channel,sensor",
    `1,0,1,"Damper, left"`,
    "2,2.5,3,c",
    `3,5,1,"Damper, left"`,
    "4,7.5,0,idle",
  ]
}

test "a start time is rounded down to a hundredth, which keeps the fastest link's slots apart" {
  starts = [4800, 100_000].map(link => {
    plan = Plan { ..plan_of(outline_of("aaaa"), [(1, 1)]), link }
    text = exported(assess(plan) else panic("it's short"), :spreadsheet)
    csv.rows(text, ',')[1..].map(row => row[1]).join(" ")
  })

  expect starts == ["0 0.2 0.41 0.62", "0 0.01 0.02 0.03"]
}

test "every cell of the CSV reads back, whatever the link and the names" (
  strokes: List<Stroke>,
  link: LinkRate,
  name: Name,
) {
  set_time_limit(120s)
  var plan = Plan { ..plan_of(outline_from(strokes), [(1, 1), (1, 1), (1, 1), (1, 1)]), link }
  plan = renamed(plan, 1, "-\"é\",\r\n'=x")
  if name_fault(name, 0, plan.sensors) is none { plan = renamed(plan, 0, name) }

  report = assess(plan) else return
  rows = csv.rows(exported(report, :spreadsheet), ',')[1..]
  expect rows.size == report.slots.size
  for at, row in rows {
    expect row.size == 4 and row[0] == "{at + 1}"
    expect decimal.read(row[1], 2) == at * 100_000 / link
    expect "{row[2]} {csv.unescape_formula(row[3])}" == match sender(plan.outline, at) {
      :sensor(id) => "{id + 1} {plan.sensors[id].name}"
      :idle => "0 idle"
    }
  }
}

test "a name can't run as a formula" { expect example("=1+1", :spreadsheet).contains("'=1+1") }

test "the header is C, whatever the sensors are called" {
  expect example("Oil */ temp (°C)", :c_header).lines()[3..] == [
    "#define TELEMETRY_SLOTS_PER_SECOND 400",
    "#define TELEMETRY_CYCLE_LENGTH 4",
    "",
    "enum telemetry_channel \{",
    "  TELEMETRY_IDLE = 0,",
    "  TELEMETRY_1_OIL_TEMP_C = 1,",
    "  TELEMETRY_3_C = 3,",
    "};",
    "",
    "static const unsigned char telemetry_table[TELEMETRY_CYCLE_LENGTH] = \{",
    "   1,  3,  1,  0,",
    "};",
  ]
}

// The header's claim leaves out its list of names, where a slip would mislabel every reading.
test "the header names each channel once, with the number that the table uses for it" (
  ids: [SensorId; 6],
) {
  sensors =
    Set.of(ids).map(id => Sensor { id, name: "Probe {id}", hue: 0, min_rate: 1, max_gap: 1 })
  outline = outline_with(sensors.map(sensor => Item.sensor(sensor.id)))
  report =
    assess(Plan { link: 1, sensors, outline, used_ids: Set.of(ids) }) else panic("it's short")
  header = exported(report, :c_header)
  (_, some(table)) = header.cut_last('{') else panic("it has a table")
  sent = table.replace("};", "").words().list()
  expect header.lines().filter(line => line.starts_with("  TELEMETRY_")).map(line => Text(line))
    == ["  TELEMETRY_IDLE = 0,"] + List.filled_by(sensors.size, at => {
      "  TELEMETRY_{sensors[at].id + 1}_PROBE_{sensors[at].id} = {sent[at]}"
    })
}

test "both files read back as the cycle" (strokes: List<Stroke>) {
  report = assess(plan_of(outline_from(strokes), [(1, 1), (1, 1), (1, 1), (1, 1)])) else return
  expected = report.slots.map(slot => if slot is :sensor(id) { "{id + 1}" } else { "0" })
  expect csv.rows(exported(report, :spreadsheet), ',')[1..].map(row => row[2]) == expected

  header = exported(report, :c_header)
  (_, numbers) = header.cut_last('{')
  expect (numbers else "").replace("};", "").replace(",", " ").words().list().join(" ")
    == expected.join(" ")
}

type SmallSize = Int where 1 <= it <= 300

test "with a size, both files have just that many slots, and the same ones" (
  strokes: List<Stroke>,
  size: SmallSize,
) {
  plan = plan_of(outline_from(strokes), [(1, 1), (1, 1), (1, 1), (1, 1)])
  table = assess(Plan { ..plan, table_size: size }) else return
  if table.cycle > size { return }
  expected = List.filled_by(size, at => {
    if sender(plan.outline, at) is :sensor(id) { "{id + 1}" } else { "0" }
  })

  expect csv.rows(exported(table, :spreadsheet), ',')[1..].map(row => row[..3].join(" "))
    == List.filled_by(size, at => "{at + 1} {at} {expected[at]}")

  (start, some(numbers)) = exported(table, :c_header).cut_last('{') else panic("it has a table")
  expect start.contains("#define TELEMETRY_CYCLE_LENGTH {size}\n")
  expect numbers.words().list().join("") == "{expected.join(",")},};"
}

type OneOfFour = Int where 0 <= it < 4

test "deleting a sensor changes only its own rows of the CSV" (
  strokes: List<Stroke>,
  id: OneOfFour,
) {
  plan = plan_of(outline_from(strokes), [(1, 1), (1, 1), (1, 1), (1, 1)])
  before = exported(assess(plan) else return, :spreadsheet)
  after = exported(assess(without(plan, id)) else panic("it's as short"), :spreadsheet)
  expect after == before.replace(",{id + 1},{plan.sensors[id].name}\r\n", ",0,idle\r\n")
}
