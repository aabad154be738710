import ./helpers { Stroke, outline_from, outline_of, plan_of, spelled }
import ./report { Report, assess }
import ./rotation { sender }

// Sensor a needs just what one slot in four gives it.
fn table_of(outline: Str, size: TableSize?) -> Report? {
  plan = Plan { ..plan_of(outline_of(outline), [(250, 4), (1, 99)]), table_size: size }
  report = assess(plan) else panic("it's short")
  if report.can_be_sent() { report } else { none }
}

fn sent(outline: Str, size: TableSize?) -> Text? { spelled((try table_of(outline, size)).slots) }

test "a table goes round the cycle until it's full, if one cycle fits" {
  expect sent("a(b-)", each(none, 4)) == "aba-"
  expect sent("a(b-)", 8) == "aba-aba-" and sent("a(b-)", 10) == "aba-aba-ab"
  expect sent("a(b-)", each(1, 3)) is none
  expect sent("", 1) == "-" and sent("", 10_000) == "-".repeat(10_000)
}

// Gives whether sensor a's rate is met, and whether its gap is.
fn verdict(outline: Str, size: TableSize) -> (Bool, Bool) {
  table = table_of(outline, size) else panic("it fits")
  (table.channels[0].is_rate_met, table.channels[0].is_gap_met)
}

test "a last cycle that's cut short can fail a sensor that passes, or meet a rate that isn't met" {
  expect verdict("---a", 8) == (true, true) and verdict("---a", 9) == (false, false)
  expect verdict("a---", 9) == (true, true)
  expect verdict("--aa", 8) == (true, true) and verdict("--aa", 10) == (true, false)
  expect verdict("a----", 5) == (false, false) and verdict("a----", 6) == (true, false)
}

type Spare = Int where 0 <= it <= 50

test "a table's figures are what a receiver would hear as the radio repeats it" (
  strokes: List<Stroke>,
  spare: Spare,
) {
  plan = plan_of(outline_from(strokes), [(1, 1), (1, 1), (1, 1), (1, 1)])
  cycle = assess(plan) else return
  size = TableSize.of(cycle.slots.size + spare) else return
  table = assess(Plan { ..plan, table_size: size }) else panic("it fits")
  for channel in table.channels {
    heard = List
      .filled_by(2 * size, turn => turn)
      .filter(turn => sender(plan.outline, turn % size).holds(channel.sensor.id))
    waits = List.filled_by(max(heard.size, 1) - 1, at => heard[at + 1] - heard[at])
    expect 2 * channel.turns == heard.size
      and channel.gap.map(gap => Int(gap.length)) == waits.max()
  }
}
