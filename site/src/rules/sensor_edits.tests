import ./channel_numbers { draft_sensor }
import ./helpers { outline_of, plan_of, renamed, text_of, without }

fn example() -> Plan { plan_of(outline_of("a(ba)c"), [(1, 1), (1, 1), (1, 1)]) }

test "a deleted sensor's turns go idle, so no other sensor moves" {
  plan = without(example(), 0)
  expect text_of(plan.outline) == "-(b-)c"
  expect plan.sensors.map(sensor => sensor.id) == [1, 2]
  expect draft_sensor(plan)?.id == 3
}

test "saving a sensor replaces the one with its id, or else adds it" {
  plan = example()
  expect renamed(plan, 1, "Gear").sensors.map(sensor => sensor.name) == ["a", "Gear", "c"]
  expect with_sensor(plan, draft_sensor(plan) else panic("there's room")).sensors.size == 4
}
