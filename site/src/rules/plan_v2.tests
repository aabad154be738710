import ./channel_numbers { draft_sensor }
import ./helpers { first_version_text, second_version_text }
import ./outline { SensorId }
import ./plan { Plan }
import ./plan_file

fn opened(text: Str) -> Plan {
  plan_file.from_text(text) else panic("an earlier page saved it")
}

test "every channel up to an old plan's highest counts as used" {
  for (channels, next) in [([5, 1, 2], 6), ([3, 254, 1], 255), ([3, 255, 1], 2)] {
    expect draft_sensor(opened(second_version_text(channels)))?.channel() == next
  }

  expect draft_sensor(opened(second_version_text([])))?.channel() == 1
  expect draft_sensor(opened(first_version_text(["Gear", "Gear"])))?.channel() == 3
}

test "an old plan is saved again with nothing changed but its version and its used channels" (
  ids: [SensorId; 4],
) {
  channels = Set.of(ids).map(id => id + 1)
  text = second_version_text(channels)
  used = List.filled_by(channels.max() else 0, id => "{id}")
  expect plan_file.to_text(opened(text)) == text
    .replace(`version":2`, `version":4`)
    .replace("]}}", `]},"used_ids":[` + used.join(",") + "]}")
}
