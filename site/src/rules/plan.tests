import ./helpers { outline_of, plan_of, renamed, text_of, without }
import ./plan_file

fn example() -> Plan { plan_of(outline_of("a(ba)c"), [(1, 1), (1, 1), (1, 1)]) }

test "a deleted sensor's turns go idle, so no other sensor moves" {
  plan = without(example(), 0)
  expect text_of(plan.outline) == "-(b-)c"
  expect plan.sensors.map(sensor => sensor.id) == [1, 2]
  expect plan.draft_sensor()?.id == 3
}

test "saving a sensor replaces the one with its id, or else adds it" {
  plan = example()
  expect renamed(plan, 1, "Gear").sensors.map(sensor => sensor.name) == ["a", "Gear", "c"]
  expect plan.with_sensor(plan.draft_sensor() else panic("there's room")).sensors.size == 4
}

test "a full plan has no room for another sensor" {
  var plan = example()
  while plan.draft_sensor() is some(sensor) {
    plan = plan.with_sensor(Sensor { ..sensor, name: "Sensor {sensor.id}" })
  }

  expect plan.sensors.size == 120
}

type Chore = add | choose(SensorId) | delete(u8) | reopen

// The model remembers each channel that has been given out. The first sensors come and go, so that
// some runs use up all 255.
test "a new sensor gets the lowest channel never used, or else the lowest that's free" (
  short_lived: u8,
  chores: List<Chore>,
) {
  var plan = example(), used = Set.of([0, 1, 2])
  for chore in List.filled(Int(short_lived), 0).flat_map(_ => [Chore.add, :delete(0)]) + chores {
    match chore {
      :add => {
        draft = plan.draft_sensor() else continue
        free = List.filled_by(255, id => id).filter(id => plan.sensor(id) is none)
        expect draft.id == (free.first_where(id => not used.has(id)) else free[0])
        used.add(draft.id)
        plan = plan.with_sensor(Sensor { ..draft, name: "Sensor {draft.id}" })
      }
      :choose(id) => {
        draft = plan.draft_sensor() else continue
        expect plan.can_add(id)
          == (plan.sensor(id) is none and (used.size == 255 or not used.has(id)))
        if not plan.can_add(id) { continue }
        used.add(id)
        plan = plan.with_sensor(Sensor { ..draft, id, name: "Sensor {id}" })
      }
      :delete(age) => if plan.sensors.reversed().get(age % 4) is some(sensor) {
        plan = without(plan, sensor.id)
      }
      :reopen => plan = plan_file.from_text(plan_file.to_text(plan)) else panic("it was just saved")
    }
  }
}
