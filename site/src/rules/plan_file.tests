import ./helpers { Stroke, first_ids, first_version_text, outline_from, outline_of, plan_of }
import ./plan { TableSize }

test "a plan reads back as it was" (strokes: List<Stroke>) {
  plan = plan_of(outline_from(strokes), [(0, 0.1), (0.5, 7), (150, 6), (100_000, 600_000)])
  expect from_text(to_text(plan)) == plan
}

test "so does the deepest one" {
  plan = plan_of(outline_of("(".repeat(11) + ")".repeat(11)), [])
  expect from_text(to_text(plan)) == plan
}

test "so does a table's size" (table_size: TableSize?) {
  plan = Plan { ..plan_of(outline_of("a-"), [(1, 1)]), table_size }
  expect from_text(to_text(plan)) == plan
}

test "a file whose table size isn't from 1 to 10,000 is refused" {
  text = to_text(Plan { ..plan_of(outline_of("a-"), [(1, 1)]), table_size: 288 })
  for size in [1, 10_000] {
    expect from_text(text.replace("288", "{size}"))?.table_size == size
  }

  expect from_text(text.replace("288", each("0", "10001", "72.5", `"big"`))) is none
}

test "a file that's been tampered with is refused" {
  text = to_text(plan_of(outline_of("a(b)"), [(1, 1), (1, 1)]))
  for (sound, damaged) in [
    (`"link":1000`, `"link":0`),
    (`"sensor":1`, `"sensor":7`),
    (`"id":3`, `"id":2`),
    (`"id":3`, `"id":0`),
    (`"sensors":[`, `"sensors":[{"id":1,"name":"c","hue":0,"min_rate":1,"max_gap":1},`),
    (`"name":"a"`, `"name":""`),
    (`"name":"a"`, `"name":" "`),
    (`"name":"a"`, `"name":"idle"`),
    (`"name":"a"`, `"name":"B"`),
    (`"max_gap":1.0`, `"max_gap":0`),
    (`"used_ids":[0,1]`, `"used_ids":[0,2]`),
    (`"used_ids":[0,1]`, `"used_ids":[0,1,255]`),
    (`,"used_ids":[0,1]`, ""),
  ] {
    expect text.contains(sound)
    expect from_text(text.replace(sound, damaged)) is none
  }
}

test "a file with a 121st sensor, a 601st entry or a 13th level is refused" {
  idle = `{"id":1,"item":"idle"}`
  (plan, sound, one_more) = each(
    (
      plan_of(outline_of(""), List.filled(120, (1, 1))),
      `"sensors":[`,
      `"sensors":[{"id":199,"name":"New","hue":0,"min_rate":1,"max_gap":1},`,
    ),
    (plan_of(outline_of("-".repeat(600)), []), idle, idle + `,{"id":999,"item":"idle"}`),
    (
      plan_of(outline_of("(".repeat(11) + "-" + ")".repeat(11)), []),
      `"idle"`,
      `{"group":{"name":"New"}}`,
    ),
  )

  // The new sensor's channel has to be among those used, or that would be why it's refused.
  large = Plan { ..plan, used_ids: first_ids(200) }
  text = to_text(large)
  expect from_text(text) == large and text.contains(sound)
  expect from_text(text.replace(sound, one_more)) is none

  // The same addition to a smaller plan is read, so it's the limit that refuses it.
  small = to_text(Plan { ..plan_of(outline_of("-"), [(1, 1)]), used_ids: first_ids(200) })
  expect small.contains(sound) and from_text(small.replace(sound, one_more)) is not none
}

test "the first version is mended only in its names" {
  expect from_text(first_version_text(List.filled(41, "Gear"))) is none
  expect from_text(first_version_text(["a", "a"]).replace(`"sensor":1`, `"sensor":7`)) is none
}
