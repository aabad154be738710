import ./helpers { first_version_text, text_of }
import ./plan { Plan }
import ./plan_file

fn opened(names: [Text]) -> Plan {
  plan_file.from_text(first_version_text(names))
    else panic("a first version is never refused for a name")
}

fn mended(names: [Text]) -> List<Text> { opened(names).sensors.map(sensor => Text(sensor.name)) }

test "a name that's blank, idle or repeated gets a number, and the others stay" {
  expect mended(["Gear", "Yaw"]) == ["Gear", "Yaw"]
  expect mended(["Gear", "Gear", "idle", " "]) == ["Gear", "Gear 2", "idle 2", "Sensor 2"]
  expect mended(["Gear", "gear", "Gear 2"]) == ["Gear", "gear 3", "Gear 2"]
  expect mended(["\u{a0}", "\u{200b}"]) == ["Sensor 2", "Sensor 3"]
}

test "forty sensors with the same longest name are all told apart" {
  expect mended(List.filled(40, "é".repeat(40))).last() == "{"é".repeat(36)} 40"
}

test "whatever the names, the rest of the plan is kept, and it saves and opens again" (
  names: [Name; 3],
) {
  plan = opened([names[0], names[1], names[0], names[2]])
  expect plan.link == 1000 and text_of(plan.outline) == "abcd"
  expect plan.sensors.all(it => it.hue == 7 and it.min_rate == 1.5 and it.max_gap == 9)
  expect plan_file.from_text(plan_file.to_text(plan)) == plan
}
