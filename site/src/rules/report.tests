import ./helpers { Stroke, outline_from, outline_of, plan_of }
import ./sensor { Hertz, Milliseconds }

// Gives whether sensor a's rate is met, and whether its gap is.
fn verdict(outline: Str, min_rate: Hertz, max_gap: Milliseconds) -> (Bool, Bool) {
  report = assess(plan_of(outline_of(outline), [(min_rate, max_gap)])) else panic("it's short")
  channel = report.channels[0]
  expect channel.passes() == (channel.is_rate_met and channel.is_gap_met)
  (channel.is_rate_met, channel.is_gap_met)
}

test "a need that's met exactly passes, and a tenth more doesn't" {
  expect verdict("a---", 250, 4) == (true, true)
  expect verdict("a---", 250.1, 4) == (false, true)
  expect verdict("a---", 250, 3.9) == (true, false)
  expect verdict("a--", 333.3, 3) == (true, true)
  expect verdict("a--", 333.4, 3) == (false, true)
}

test "bunched readings meet the rate, but not the gap across the wrap" {
  expect verdict("-aa-", 500, 2) == (true, false)
  expect verdict("-a-a", 500, 2) == (true, true)
}

test "a sensor that's never sent fails, however little it needs" {
  expect verdict("--", 0, 600_000) == (true, false)
}

test "the shares that are shown add up to one" (strokes: List<Stroke>) {
  plan = plan_of(outline_from(strokes), [(1, 1), (1, 1), (1, 1), (1, 1)])
  report = assess(plan) else return
  var total = report.idle_share()
  for Channel { share, .. } in report.channels {
    total =
      Fraction(total.top * share.bottom + share.top * total.bottom, total.bottom * share.bottom)
  }

  expect total.exact() == "1"
}
