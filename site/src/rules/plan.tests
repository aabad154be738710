import ./helpers { outline_of, plan_of, renamed, text_of, without }
import ./plan_file

fn example() -> Plan { plan_of(outline_of("a(ba)c"), [(1, 1), (1, 1), (1, 1)]) }

test "a deleted sensor's turns go idle, so no other sensor moves" {
  plan = without(example(), 0)
  expect text_of(plan.outline) == "-(b-)c"
  expect plan.sensors.map(sensor => sensor.id) == [1, 2]
  expect plan.draft_sensor()?.id == 3
}

test "saving a sensor replaces the one with its id, or else adds it" {
  plan = example()
  expect renamed(plan, 1, "Gear").sensors.map(sensor => sensor.name) == ["a", "Gear", "c"]
  expect plan.with_sensor(plan.draft_sensor() else panic("there's room")).sensors.size == 4
}

test "a full plan has no room for another sensor" {
  var plan = example()
  while plan.draft_sensor() is some(sensor) {
    plan = plan.with_sensor(Sensor { ..sensor, name: "Sensor {sensor.id}" })
  }

  expect plan.sensors.size == 120
}

type Chore = add | choose(SensorId) | delete(u8) | reopen

// The model remembers each channel that has been given out. The first sensors come and go, so that
// some runs use up all 255.
test "a new sensor gets the lowest channel never used, or else the lowest that's free" (
  short_lived: u8,
  chores: List<Chore>,
) {
  var plan = example(), used = Set.of([0, 1, 2])
  for chore in List.filled(Int(short_lived), 0).flat_map(_ => [Chore.add, :delete(0)]) + chores {
    match chore {
      :add => {
        draft = plan.draft_sensor() else continue
        free = List.filled_by(255, id => id).filter(id => plan.sensor(id) is none)
        expect draft.id == (free.first_where(id => not used.has(id)) else free[0])
        used.add(draft.id)
        plan = plan.with_sensor(Sensor { ..draft, name: "Sensor {draft.id}" })
      }
      :choose(id) => {
        draft = plan.draft_sensor() else continue
        expect plan.can_add(id)
          == (plan.sensor(id) is none and (used.size == 255 or not used.has(id)))
        if not plan.can_add(id) { continue }
        used.add(id)
        plan = plan.with_sensor(Sensor { ..draft, id, name: "Sensor {id}" })
      }
      :delete(age) => if plan.sensors.reversed().get(age % 4) is some(sensor) {
        plan = without(plan, sensor.id)
      }
      :reopen => plan = plan_file.from_text(plan_file.to_text(plan)) else panic("it was just saved")
    }
  }
}

test "a name is taken by another sensor, or by idle slots, in any case" {
  plan = example()
  expect plan.name_fault("B", 0) == :taken and plan.name_fault("idle", 0) == :taken
  expect plan.name_fault("B", 1) is none
}

test "the form lets through just the names that a plan can hold" {
  plan = renamed(example(), 2, "D\u{e9}bit")
  (name, is_allowed) = each(
    ("A", true),
    ("idler", true),
    ("Debit", true),
    (" ", false),
    ("\u{a0}\u{200b}", false),
    (" Idle", false),
    ("B ", false),
    ("DE\u{301}BIT", false),
  )

  expect (plan.name_fault(name, 0) is none) == is_allowed
  expect have_clear_names([Sensor { ..plan.sensors[0], name }] + plan.sensors[1..]) == is_allowed
}

table Unseen     | text: Str {
  nothing        | ""
  zero_width     | "\u{200b}"
  joiner         | "\u{200d}"
  soft_hyphen    | "\u{ad}"
  direction_mark | "\u{200e}"
  selector       | "\u{fe0f}"
  filler         | "\u{3164}"
  control        | "\u{1}"
}

table Space | text: Str {
  plain     | " "
  no_break  | "\u{a0}"
  tab       | "\t"
  thin      | "\u{2009}"
}

// Puts something unseen after each character, and writes each space as a run of them.
fn disguised(name: Str, unseen: [Unseen; 3], spaces: [Space]) -> Text {
  var text = "", count = 0
  for letter in name.chars {
    text.add(if letter == ' ' { spaces.map(it => it.text).join("") + "\u{a0}" } else { "{letter}" })
    text.add(unseen[count % 3].text)
    count += 1
  }

  text
}

test "what can't be seen in a name, and how it's spaced, never make it a new one" (
  unseen: [Unseen; 3],
  spaces: List<Space>,
) {
  plan = renamed(example(), 1, "Oil pressure")
  for (name, fault) in [
    ("Oil pressure", some(NameFault.taken)),
    (" idle ", :taken),
    ("  ", :blank),
    ("Oilpressure", none),
    ("Oil pressure 2", none),
  ] {
    expect plan.name_fault(disguised(name, unseen, spaces), 0) == fault
  }
}
