import ./examples
import ./helpers { outline_of, plan_of, text_of }
import ./plan { TableSize, max_sensors }
import ./sensor { Hertz, Milliseconds }

fn built_for(needs: [(Hertz, Milliseconds)]) -> Text? {
  text_of((try rebuilt(plan_of(outline_of(""), needs))).outline)
}

expect built_for([(0, 2), (0, 4), (0, 4)]) == "a(bc)"
expect built_for([(500, 100), (0, 9), (0, 9), (125, 50), (0, 8)]) == "a(bdce)"
expect built_for([(0, 2), (0, 3), (0, 1000)]) is none
expect rebuilt(examples.flat_list()) is not none

// Only a top of 113 turns fits these, since that's a prime.
expect built_for(List.filled(113, (0, 113))) is not none

test "a whole car's outline is within the limits, however deep its tiers" {
  needs = List.filled_by(120, at => (Hertz(0), Milliseconds(if at < 6 { 4 << at } else { 9000 })))
  expect built_for(needs) is not none
}

// Sensor a needs every other slot, and b and c each need one in four.
fn built_to_fit(outline: Str, table_size: TableSize) -> Text? {
  plan = plan_of(outline_of(outline), [(0, 2), (0, 4), (0, 4)])
  text_of((try rebuilt(Plan { ..plan, table_size })).outline)
}

test "a rebuild passes in the table, and outgrows it only if the cycle already has" {
  expect built_to_fit("abc", each(4, 8)) == "a(bc)"
  expect built_to_fit("abc", each(3, 5, 6)) is none
  expect built_to_fit("abc--", each(3, 4)) == "a(bc)"
}

// Race day's 72 slots don't fit in 70. Its rebuilt 48 would, but leave Rear suspension late.
test "a rebuild doesn't get round a table that fails by being too long for it" {
  expect rebuilt(Plan { ..examples.race_day(), table_size: 70 }) is none
}

test "a rebuild goes on to another shape if the first fails in the table" {
  plan = plan_of(outline_of(""), [(0, 4), (0, 4), (0, 4)])
  (table_size, outline): (TableSize?, Text) = each((none, "abc"), (10, "abc"), (11, "abc-"))
  expect rebuilt(Plan { ..plan, table_size }).map(built => text_of(built.outline)) == outline
}

type Period = Int where 2 <= it <= 2000

// Rounding a period down to a power of two at worst halves it.
test "needs that take no more than half the link always fit" (periods: List<Period>) {
  var needs = List<(Hertz, Milliseconds)>(), demand = 0
  for period in periods {
    demand += 1_000_000.ceil_div(period)
    if demand > 500_000 or needs.size == max_sensors { break }
    needs.push((0, Milliseconds.units(10 * period)))
  }

  expect built_for(needs) is not none
}
