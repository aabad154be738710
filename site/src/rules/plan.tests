import ./helpers { outline_of, plan_of, renamed, text_of, without }

fn example() -> Plan { plan_of(outline_of("a(ba)c"), [(1, 1), (1, 1), (1, 1)]) }

test "a deleted sensor's turns go idle, so no other sensor moves" {
  plan = without(example(), 0)
  expect text_of(plan.outline) == "-(b-)c"
  expect plan.sensors.map(sensor => sensor.id) == [1, 2]
  expect plan.draft_sensor()?.id == 0
}

test "saving a sensor replaces the one with its id, or else adds it" {
  plan = example()
  expect renamed(plan, 1, "Gear").sensors.map(sensor => sensor.name) == ["a", "Gear", "c"]
  expect plan.with_sensor(plan.draft_sensor() else panic("there's room")).sensors.size == 4
}

test "a full plan has no room for another sensor" {
  var plan = example()
  while plan.draft_sensor() is some(sensor) {
    plan = plan.with_sensor(Sensor { ..sensor, name: "Sensor {sensor.id}" })
  }

  expect plan.sensors.size == 40
}

test "a name is taken by another sensor, or by idle slots, in any case" {
  plan = example()
  expect plan.is_name_taken("B", 0) and plan.is_name_taken("idle", 0)
  expect not plan.is_name_taken("B", 1)
}

test "the form lets through just the names that a plan can hold" {
  plan = renamed(example(), 2, "D\u{e9}bit")
  (name, is_allowed) = each(
    ("A", true),
    ("idler", true),
    ("Debit", true),
    (" ", false),
    ("\u{a0}\u{200b}", false),
    (" Idle", false),
    ("B ", false),
    ("DE\u{301}BIT", false),
  )

  expect (not name.is_blank() and not plan.is_name_taken(name, 0)) == is_allowed
  expect have_clear_names([Sensor { ..plan.sensors[0], name }] + plan.sensors[1..]) == is_allowed
}
