import ./helpers { Stroke, outline_from, outline_of, plan_of }
import ./outline { max_levels }

test "a plan reads back as it was" (strokes: List<Stroke>) {
  plan = plan_of(outline_from(strokes), [(0, 0.1), (0.5, 7), (150, 6), (100_000, 600_000)])
  expect from_text(to_text(plan)) == plan
}

test "so does the deepest one" {
  plan = plan_of(outline_of("(".repeat(max_levels - 1) + ")".repeat(max_levels - 1)), [])
  expect from_text(to_text(plan)) == plan
}

test "a file that's been tampered with is refused" {
  text = to_text(plan_of(outline_of("a(b)"), [(1, 1), (1, 1)]))
  for (sound, damaged) in [
    (`"link":1000`, `"link":0`),
    (`"sensor":1`, `"sensor":7`),
    (`"id":3`, `"id":2`),
    (`"id":3`, `"id":0`),
    (`"sensors":[`, `"sensors":[{"id":1,"name":"c","hue":0,"min_rate":1,"max_gap":1},`),
    (`"name":"a"`, `"name":""`),
    (`"name":"a"`, `"name":" "`),
    (`"name":"a"`, `"name":"idle"`),
    (`"name":"a"`, `"name":"B"`),
    (`"max_gap":1.0`, `"max_gap":0`),
  ] {
    expect text.contains(sound)
    expect from_text(text.replace(sound, damaged)) is none
  }
}
