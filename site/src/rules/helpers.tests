// Short ways to write outlines and plans in tests.
import json
import ./outline { Entry, Group, Item, Name, SensorId, group_of }
import ./plan { Plan }
import ./plan_file
import ./rotation { Slot }
import ./sensor { Hertz, Milliseconds, Sensor }
import ./sensor_edits { with_sensor, without_sensor }

// Reads an outline such as "ab(c-)", in which a is sensor 0, a dash is an idle slot and
// parentheses hold a group. Entries are numbered from 1 in the order that they're written.
pub fn outline_of(text: Str) -> Group {
  var open: List<Entry> = [Entry { id: 0, item: :group(Group { name: "Link" }) }], id = 0
  for letter in text.bytes {
    if letter != ')' { id += 1 }
    if letter == '(' {
      open.push(Entry { id, item: :group(Group { name: "Group {id}" }) })
      continue
    }

    entry = match letter {
      ')' => open.pop() else panic("the parentheses match")
      '-' => Entry { id, item: :idle }
      else => Entry { id, item: :sensor(Int(letter - 'a')) }
    }

    if edit open[open.size - 1].item is :group(group) { group.entries.push(entry) }
  }

  [Entry { item: :group(root), .. }] = open else panic("the parentheses match")
  root
}

// This is the reverse of `outline_of`.
pub fn text_of(group: Group) -> Text {
  group.entries
    .map(entry => match entry.item {
      :sensor(id) => letter_of(id)
      :idle => "-"
      :group(inner) => "({text_of(inner)})"
    })
    .join("")
}

pub fn spelled(slots: [Slot]) -> Text {
  slots.map(slot => if slot is :sensor(id) { letter_of(id) } else { "-" }).join("")
}

// Some of the characters after z are blank, which a sensor's name can't be.
fn letter_of(sensor: Int) -> Text {
  if sensor < 26 { "{Char(u8(sensor) + 'a')}" } else { "<{sensor}>" }
}

// A generated list of these spells an outline. With four sensors, most are listed more than once.
pub type Stroke = a | b | c | d | idle | open | close

pub fn outline_from(strokes: [Stroke]) -> Group {
  var text = "", depth = 0
  for stroke in strokes[..min(strokes.size, 40)] {
    match stroke {
      :open => if depth < 4 {
        text.add("(")
        depth += 1
      }
      :close => if depth > 0 {
        text.add(")")
        depth -= 1
      }
      :idle => text.add("-")
      else => text.add(stroke.name)
    }
  }

  outline_of(text + ")".repeat(depth))
}

pub fn slots_of(text: Str) -> List<Slot> {
  text.bytes.map(letter => if letter == '-' { Slot.idle } else { Slot.sensor(Int(letter - 'a')) })
}

// This is for an outline that has more sensors than there are letters.
pub fn outline_with(items: [Item]) -> Group { group_of("Link", items).numbered() }

// Its groups of 7, 11, 13 and 3 take 12,012 slots to repeat, which is too long to unroll.
pub const too_long = "(aaaaaaa)(aaaaaaaaaaa)(aaaaaaaaaaaaa)(aaa)"

// The sensors have these needs, and are a, b, c and so on unless they're given names. The link
// sends a slot each millisecond.
pub fn plan_of(outline: Group, needs: [(Hertz, Milliseconds)], names: [Text] = []) -> Plan {
  sensors = List.filled_by(needs.size, id => {
    name = Name(names.get(id) else letter_of(id))
    Sensor { id, name, hue: 0, min_rate: needs[id].0, max_gap: needs[id].1 }
  })

  Plan { link: 1000, sensors, outline, used_ids: first_ids(sensors.size) }
}

// The ids of the channels from 1 to `count`.
pub fn first_ids(count: Size) -> Set<SensorId> { Set.of(List.filled_by(count, id => SensorId(id))) }

pub fn renamed(plan: Plan, id: SensorId, name: Name) -> Plan {
  seen = plan.sensor(id) else panic("the plan has that sensor")
  with_sensor(plan, Sensor { ..seen, name }, seen: seen)
}

pub fn without(plan: Plan, id: SensorId) -> Plan {
  without_sensor(plan, plan.sensor(id) else panic("the plan has that sensor"))
}

// A plan as the page's first version saved it, which lists each of these sensors once.
pub fn first_version_text(names: [Text]) -> Text {
  var sensors = List<Text>(), entries = List<Text>()
  for id, name in names {
    sensors.push(
      `{"id":` + "{id}" + `,"name":` + json.encode(name) + `,"hue":7,"min_rate":1.5,"max_gap":9.0}`
    )
    entries.push(`{"id":` + "{id + 1}" + `,"item":{"sensor":` + "{id}" + `}}`)
  }

  `{"link":1000,"sensors":[`
    + sensors.join(",")
    + `],"outline":{"name":"Link","entries":[`
    + entries.join(",")
    + `]}}`
}

// A plan as the page's second version saved it, which lists a sensor on each of these channels
// once.
pub fn second_version_text(channels: [Int]) -> Text {
  sensors = channels.map(channel => {
    `{"id":`
      + "{channel - 1}"
      + `,"name":"Probe `
      + "{channel}"
      + `","hue":7,"min_rate":1.5,"max_gap":9.0}`
  })

  entries =
    channels.map(channel => `{"id":` + "{channel}" + `,"item":{"sensor":` + "{channel - 1}" + `}}`)
  `{"stet_version":2,"link":1000,"sensors":[`
    + sensors.join(",")
    + `],"outline":{"name":"Link","entries":[`
    + entries.join(",")
    + `]}}`
}

// The plan as the page's third version saved it, with this count of used channels.
pub fn third_version_text(plan: Plan, count: Int) -> Text {
  (start, _) = plan_file.to_text(plan).replace(`version":4`, `version":3`).cut_text(`"used_ids"`)
  start + `"channels_used":` + "{count}}"
}

// The needs of a whole car's 120 sensors, which fit a link of 4,000 slots a second.
pub fn whole_car_needs() -> List<(Hertz, Milliseconds)> {
  tiers: List<(Int, (Hertz, Milliseconds))> = [
    (8, (200, 6)), (16, (50, 25)), (32, (10, 150)), (64, (1, 2000)),
  ]
  tiers.flat_map(((count, needs)) => List.filled(count, needs))
}
