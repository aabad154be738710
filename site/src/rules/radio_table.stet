// The table that the radio sends over and over, which may have to be of one fixed size.
import ./capacity { is_served }
import ./gaps
import ./outline { SensorId }
import ./plan { Plan, TableSize }
import ./report { Report, assess, is_true_of, measure }
import ./rotation { Slot, sender, unroll }

// Goes round the cycle until the table is full, or returns none if one cycle doesn't fit. The
// sensors are measured again, since a last cycle that's cut short changes their rates and gaps.
pub fn filled(cycle: Report, table_size: TableSize?) -> Report? {
  require cycle.slots.size > 0
  claim (result is none) == (table_size is some(size) and size < cycle.slots.size)
  claim if table_size is none { result == cycle }
  claim if table_size is some(size) and result is some(table) {
    table.link == cycle.link
      and table.slots.size == size
      and (every at, slot in table.slots { slot == cycle.slots[at % cycle.slots.size] })
      and table.channels.size == cycle.channels.size
      and every at, channel in table.channels {
        channel.sensor == cycle.channels[at].sensor and is_true_of(channel, table.slots, cycle.link)
      }
  }

  size = table_size else return cycle
  if size < cycle.slots.size { return none }

  slots = List.filled_by(size, at => cycle.slots[at % cycle.slots.size])
  channels = cycle.channels.map(channel => measure(channel.sensor, slots, cycle.link))
  idle_slots = slots.count(slot => slot is :idle)
  Report { link: cycle.link, slots, channels, idle_slots }
}

// The plan has a transmission table to export.
pub spec fn has_table(plan: Plan) -> Bool {
  unroll(plan.outline) is some(cycle) and if plan.table_size is some(size) { cycle.size <= size }
}

// These slots are that table, going only by the rotating groups and the size.
spec fn is_table_of(table: [Slot], plan: Plan) -> Bool {
  has_table(plan)
    and table.size == (plan.table_size else unroll(plan.outline)?.size else 0)
    and every at, slot in table { slot == sender(plan.outline, at) }
}

// The page's figures all come from `assess`, and so do those of a suggestion, a rebuild, a preview
// and the offered speed. They're the table's, and a sensor that passes gets both its needs from it.
pub proof fn what_is_shown_is_true_of_the_table(plan: Plan, table: [Slot]) {
  require is_table_of(table, plan)
  claim assess(plan) is some(shown) and every channel in shown.channels {
    is_true_of(channel, table, plan.link)
      and if channel.passes() { is_served(channel.sensor, table, plan.link) }
  }
}

// One harm is a radio that sends something other than what was planned. It follows the rotating
// groups to the table's end, and forever if the table is a whole number of cycles.
pub proof fn the_radio_follows_the_outline(plan: Plan, turn: Size) {
  claim if assess(plan) is some(cycle)
      and filled(cycle, plan.table_size) is some(table)
      and (turn < table.slots.size or table.slots.size % cycle.slots.size == 0) {
    table.slots[turn % table.slots.size] == sender(plan.outline, turn)
  }
}

// The other is a sensor that the export doesn't warn of, but that goes quiet for longer than it can
// bear as the radio repeats the table.
pub proof fn a_sensor_that_the_table_passes_is_never_late(plan: Plan, index: Size, now: u32) {
  require index < plan.sensors.size
  claim if assess(plan) is some(cycle)
      and filled(cycle, plan.table_size) is some(table)
      and table.channels[index].passes() {
    any wait in 1..=10_000 {
      wait * 10_000 <= plan.sensors[index].max_gap.units * plan.link
        and table.slots[(now + wait) % table.slots.size] == :sensor(plan.sensors[index].id)
    }
  }

  if assess(plan) is some(cycle)
      and filled(cycle, plan.table_size) is some(table)
      and table.channels[index].gap is some(gap) {
    comes_round(table.slots, plan.sensors[index].id, gap.length, now)
  }
}

proof fn comes_round(slots: [Slot], id: SensorId, limit: Int, now: u32) {
  require 1 <= limit <= slots.size <= 10_000, gaps.always_comes_within(slots, id, limit)
  claim any wait in 1..=limit { slots[(now + wait) % slots.size] == :sensor(id) }

  from = now % slots.size
  prove every at in from + 1..=from + limit {
    if gaps.is_sent(slots, id, at) { slots[(now + (at - from)) % slots.size] == :sensor(id) }
  }
}
