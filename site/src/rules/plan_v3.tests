import ./channel_numbers { draft_sensor }
import ./examples
import ./helpers { third_version_text, without }
import ./plan_file

test "a plan of version 3 has the same used channels, even above its highest sensor's" {
  plan = without(examples.race_day(), 10)
  expect plan_file.from_text(third_version_text(plan, 11)) == plan
  for (count, next) in [(10, 11), (11, 12), (254, 255), (255, 11)] {
    opened = plan_file.from_text(third_version_text(plan, count)) else panic("the count is sound")
    expect draft_sensor(opened)?.channel() == next
  }
}

test "one whose count is impossible is still refused" {
  expect plan_file.from_text(third_version_text(examples.race_day(), each(10, 256))) is none
}
