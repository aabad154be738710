import ./helpers { outline_of, plan_of, text_of }

fn example() -> Plan { plan_of(outline_of("a(ba)c"), [(1, 1), (1, 1), (1, 1)]) }

test "a deleted sensor's turns go idle, so no other sensor moves" {
  plan = example().without_sensor(0)
  expect text_of(plan.outline) == "-(b-)c"
  expect plan.sensors.map(sensor => sensor.id) == [1, 2]
  expect plan.draft_sensor()?.id == 0
}

test "saving a sensor replaces the one with its id, or else adds it" {
  plan = example()
  renamed = plan.with_sensor(Sensor { ..plan.sensors[1], name: "Gear" })
  expect renamed.sensors.map(sensor => sensor.name) == ["a", "Gear", "c"]
  expect plan.with_sensor(plan.draft_sensor() else panic("there's room")).sensors.size == 4
}

test "a full plan has no room for another sensor" {
  var plan = example()
  while plan.draft_sensor() is some(sensor) { plan = plan.with_sensor(sensor) }
  expect plan.sensors.size == max_sensors
}

test "a name is taken by another sensor, or by idle slots, in any case" {
  plan = example()
  expect plan.is_name_taken("B", 0) and plan.is_name_taken("idle", 0)
  expect not plan.is_name_taken("B", 1)
}
