import ./channel_list
import ./channel_numbers { can_add, draft_sensor }
import ./examples
import ./helpers {
  Stroke, first_ids, outline_from, outline_of, plan_of, renamed, text_of, too_long,
}
import ./list_reader { read_rows }
import ./outline { Name, SensorId }
import ./report { assess }
import ./sensor { Hertz, Milliseconds }
import ./sensor_edits { with_sensor, without_sensor }
import ./sensor_names { is_clear }

const headings = "channel,sensor,min_rate_hz,max_gap_ms\n"

fn names_of(sensors: [Sensor]) -> Text { sensors.map(sensor => Text(sensor.name)).join(" ") }

test "each sensor is new, changed, unchanged or missing, and the missing go only if asked" {
  plan = plan_of(outline_of("a(bc)c"), [(1, 1), (1, 1), (1, 1)])
  (deletes, names, outline) = each((false, "a b c y x", "a(bc)c"), (true, "a b y x", "a(b-)-"))
  preview = previewed(plan, read_rows("{headings}9,x,1,1\n,B,2,1\n,y,1,1\n1,a,1.0,1"), deletes)
  expect preview.added.map(sensor => sensor.channel()) == [4, 9]
  expect preview.changed
    == [Change { was: plan.sensors[1], now: Sensor { ..plan.sensors[1], min_rate: 2 } }]
  expect names_of(preview.unchanged) == "a" and names_of(preview.missing) == "c"
  expect names_of(preview.outcome.sensors) == names and text_of(preview.outcome.outline) == outline
  expect preview.outcome.used_ids == Set.of([0, 1, 2, 3, 8])
}

fn numbered_rows(count: Int) -> List<Row> {
  read_rows(headings + List.filled_by(count, at => ",S{at + 1},1,1").join("\n"))
}

test "the limit is on the sensors that the plan would have afterwards" {
  race_day = examples.race_day()
  expect previewed(race_day, numbered_rows(109), false).outcome.sensors.size == 120
  expect previewed(race_day, numbered_rows(110), false) fails TooMany { count: 121 }
  expect previewed(race_day, numbered_rows(121), true) fails TooMany { count: 121 }
  full = previewed(race_day, numbered_rows(120), true).outcome
  expect previewed(full, numbered_rows(120), false).outcome == full
  expect previewed(full, numbered_rows(120) + numbered_rows(1), false) fails Faulty { .. }
}

test "a full plan can be replaced by a full list, even once every channel has been used" {
  plan = Plan { ..plan_of(outline_of("ab"), List.filled(120, (1, 1))), used_ids: first_ids(255) }
  outcome = previewed(plan, numbered_rows(120), true).outcome
  expect outcome.sensors.map(sensor => sensor.channel()) == List.filled_by(120, at => 121 + at)
  expect text_of(outcome.outline) == "--"
}

// These are what a file, a spreadsheet or a comparison of names might treat specially.
const awkward: List<Text> = [
  "=", "+", "-", "@", "'", "\"", ",", ";", "\t", "\n", "\r", " ", "\u{a0}", "\u{200b}", "\u{feff}",
  "a", "A", "ß", "e\u{301}", "0", "7", ".", "true",
]

data Draft { id: SensorId, spelling: [u8; 5], name: Name, min_rate: Hertz, max_gap: Milliseconds }

test "importing a plan's own exported list changes nothing, whatever its names" (
  drafts: [Draft; 6],
  is_too_long: Bool,
) {
  var sensors = List<Sensor>()
  for at, Draft { id, spelling, name, min_rate, max_gap } in drafts {
    spelled = Name(spelling[at % 5..].map(byte => awkward[byte % awkward.size]).join(""))
    sensor = Sensor { id, name: if at == 5 { name } else { spelled }, hue: at, min_rate, max_gap }
    if is_clear(sensor.name, sensors) and not is_among(id, sensors) { sensors.push(sensor) }
  }

  if sensors.is_empty() { return }
  outline = outline_of(if is_too_long { too_long.replace("a", "-") } else { "" })
  plan = Plan { link: 500, sensors, outline, used_ids: Set.of(sensors.map(sensor => sensor.id)) }
  rows = read_rows(channel_list.exported(plan, assess(plan)))
  for deletes in [false, true] {
    expect previewed(plan, rows, deletes)
      == Preview { added: [], changed: [], unchanged: sensors, missing: [], outcome: plan }
  }
}

const breaks: List<Text> = ["\n", "\r\n", "\r", "\n\n", "\n \n", "\u{b}", "\u{85}", "\u{2028}"]
const paddings: List<Text> = ["", " ", "  ", "\t", "\u{a0}"]

// Two words of a name are parted by one space, or by a line break that may have spaces around it.
data Joint { line_break: u8?, before: u8, after: u8 }

fn wrapped(joints: [Joint; 2]) -> Text {
  parts = joints.map(joint => match joint.line_break {
    some(at) => paddings[joint.before % 5] + breaks[at % 8] + paddings[joint.after % 5]
    none => " "
  })

  "Yaw{parts[0]}rate  of{parts[1]}car"
}

fn rows_named(names: [Text]) -> List<Row> {
  read_rows(headings + names.map(name => ",\"{name}\",2,2\n").join(""))
}

test "however a name is wrapped, in a list or in a saved plan, it's one sensor" (
  first: [Joint; 2],
  second: [Joint; 2],
) {
  (one, other) = (wrapped(first), wrapped(second))
  added = previewed(examples.blank(), rows_named([one]), false).outcome
  expect names_of(added.sensors) == "Yaw rate  of car"
  expect previewed(added, rows_named([other]), true).outcome == added
  expect previewed(examples.blank(), rows_named([one, other]), false) fails Faulty { .. }

  // A full plan has no room for the row to be counted as a new sensor.
  full = renamed(plan_of(outline_of("a"), List.filled(120, (2, 2))), 0, Name(one))
  expect previewed(full, rows_named([other]), false).outcome == full
  expect previewed(full, rows_named([one, other]), false) fails Faulty { .. }
}

test "saved names that differ only in how they're wrapped are each found by their own row" (
  spellings: [[Joint; 2]; 4],
) {
  names = Set.of(spellings.map(wrapped))
  var plan = plan_of(outline_of(""), List.filled(names.size, (1, 1))), id = 0
  for name in names {
    plan = renamed(plan, id, Name(name))
    id += 1
  }

  expect previewed(plan, read_rows(channel_list.exported(plan, assess(plan))), true).outcome == plan
}

type Letter = a | b | c | d | e | f | g | h
type Channel = Int where 249 <= it <= 256
type Used = Int where 249 <= it <= 255
data Line { letter: Letter, channel: Channel?, min_rate: Hertz }

// Does by hand, one form at a time, what the list says. Returns none if a form would refuse.
fn by_hand(start: Plan, lines: [Line], deletes: Bool) -> Plan? {
  given = lines.filter_map(line => line.channel)
  if Set.of(lines.map(it => it.letter)).size < lines.size or Set.of(given).size < given.size {
    return none
  }

  var plan = start
  for line in lines.sorted_by(line => line.channel is none) {
    if start.sensors.first_where(sensor => sensor.name == line.letter.name) is some(seen) {
      if line.channel is not none and line.channel != seen.channel() { return none }
      plan = with_sensor(plan, Sensor { ..seen, min_rate: line.min_rate }, seen: seen)
      continue
    }

    draft = try draft_sensor(plan)
    id = try SensorId.of((line.channel else draft.channel()) - 1)
    if line.channel is not none and not can_add(start, id) { return none }
    name = Name(line.letter.name.upper_ascii())
    plan = with_sensor(plan, Sensor { id, name, hue: 0, min_rate: line.min_rate, max_gap: 1 })
  }

  for sensor in start.sensors {
    is_listed = lines.any(line => line.letter.name == sensor.name)
    if deletes and not is_listed { plan = without_sensor(plan, sensor) }
  }

  plan
}

fn uncolored(plan: Plan) -> Plan {
  Plan { ..plan, sensors: plan.sensors.map(it => Sensor { ..it, hue: 0 }).sorted_by(it => it.id) }
}

test "an import gives what the forms would, even as the unused channels run out" (
  strokes: List<Stroke>,
  drawn: [Line; 4],
  used: Used,
  deletes: Bool,
) {
  plan = Plan {
    ..plan_of(outline_from(strokes), List.filled(4, (1, 1))),
    used_ids: first_ids(used),
  }

  for count in 1..=4 {
    lines = drawn[..count]
    cells = lines.map(
      it => "{it.channel.map(n => "{n}") else ""},{it.letter.name.upper_ascii()},{it.min_rate},1"
    )
    rows = read_rows(headings + cells.join("\n"))
    match by_hand(plan, lines, deletes) {
      some(expected) =>
        expect uncolored(previewed(plan, rows, deletes).outcome) == uncolored(expected)
      none => expect previewed(plan, rows, deletes) fails Faulty { .. }
    }
  }
}
