import ./helpers { outline_of, plan_of, without }
import ./plan_file
import ./sensor_edits { with_sensor }

fn example() -> Plan { plan_of(outline_of("a(ba)c"), [(1, 1), (1, 1), (1, 1)]) }

test "a full plan has no room for another sensor" {
  var plan = example()
  while draft_sensor(plan) is some(sensor) {
    plan = with_sensor(plan, Sensor { ..sensor, name: "Sensor {sensor.id}" })
  }

  expect plan.sensors.size == 120
}

type Chore = add | choose(SensorId) | delete(u8) | reopen

// The model remembers each channel that has been given out. The first sensors come and go, so that
// some runs use up all 255.
test "a new sensor gets the lowest channel never used, or else the lowest that's free" (
  short_lived: u8,
  chores: List<Chore>,
) {
  var plan = example(), used = Set.of([0, 1, 2])
  for chore in List.filled(Int(short_lived), 0).flat_map(_ => [Chore.add, :delete(0)]) + chores {
    match chore {
      :add => {
        draft = draft_sensor(plan) else continue
        free = List.filled_by(255, id => id).filter(id => plan.sensor(id) is none)
        expect draft.id == (free.first_where(id => not used.has(id)) else free[0])
        used.add(draft.id)
        plan = with_sensor(plan, Sensor { ..draft, name: "Sensor {draft.id}" })
      }
      :choose(id) => {
        draft = draft_sensor(plan) else continue
        expect can_add(plan, id)
          == (plan.sensor(id) is none and (used.size == 255 or not used.has(id)))
        if not can_add(plan, id) { continue }
        used.add(id)
        plan = with_sensor(plan, Sensor { ..draft, id, name: "Sensor {id}" })
      }
      :delete(age) => if plan.sensors.reversed().get(age % 4) is some(sensor) {
        plan = without(plan, sensor.id)
      }
      :reopen => plan = plan_file.from_text(plan_file.to_text(plan)) else panic("it was just saved")
    }
  }
}
