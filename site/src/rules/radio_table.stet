// The table that the radio sends over and over, which may have to be of one fixed size.
import ./capacity { is_served }
import ./gaps
import ./outline { SensorId }
import ./plan { Plan, TableSize, max_table_size }
import ./report { assess, is_true_of }
import ./rotation { Slot, sender, unroll }

// How a cycle stands to the table size.
pub type Sizing = blank | fits(TableSize) | too_small(TableSize)

pub fn sizing_of(cycle: Size, table_size: TableSize?) -> Sizing {
  size = table_size else return :blank
  if cycle <= size { :fits(size) } else { :too_small(size) }
}

// Goes round the cycle until the table is full. With no size that it fits, it stays one cycle.
pub fn filled(take cycle: List<Slot>, sizing: Sizing) -> List<Slot> {
  require cycle.size > 0

  :fits(size) = sizing else return cycle
  List.filled_by(size, at => cycle[at % cycle.size])
}

// The plan has a transmission table to export.
pub spec fn has_table(plan: Plan) -> Bool {
  unroll(plan.outline) is some(cycle) and if plan.table_size is some(size) { cycle.size <= size }
}

// These slots are that table, going only by the rotating groups and the size.
spec fn is_table_of(table: [Slot], plan: Plan) -> Bool {
  has_table(plan)
    and table.size == (plan.table_size else unroll(plan.outline)?.size else 0)
    and every at, slot in table { slot == sender(plan.outline, at) }
}

// The page's figures all come from `assess`, and so do those of a suggestion, a rebuild, a preview
// and the offered speed. They're the table's, and a sensor that passes gets both its needs from it.
pub proof fn what_is_shown_is_true_of_the_table(plan: Plan, table: [Slot]) {
  require is_table_of(table, plan)
  claim assess(plan) is some(shown) and every channel in shown.channels {
    is_true_of(channel, table, plan.link)
      and if channel.passes() { is_served(channel.sensor, table, plan.link) }
  }
}

// One harm is a radio that sends something other than what was planned. It follows the rotating
// groups to the table's end, and forever if the table is a whole number of cycles.
pub proof fn the_radio_follows_the_outline(plan: Plan, turn: Size) {
  claim if assess(plan) is some(table)
      and (turn < table.slots.size or table.slots.size % table.cycle == 0) {
    table.slots[turn % table.slots.size] == sender(plan.outline, turn)
  }
}

// The other is a sensor that's shown as passing, but that goes quiet for longer than it can bear as
// the radio repeats the table.
pub proof fn a_sensor_that_the_table_passes_is_never_late(plan: Plan, index: Size, now: u32) {
  require index < plan.sensors.size
  claim if assess(plan) is some(table) and table.channels[index].passes() {
    any wait in 1..=table.slots.size {
      wait * 10_000 <= plan.sensors[index].max_gap.units * plan.link
        and table.slots[(now + wait) % table.slots.size] == :sensor(plan.sensors[index].id)
    }
  }

  if assess(plan) is some(table) and table.channels[index].gap is some(gap) {
    comes_round(table.slots, plan.sensors[index].id, gap.length, now)
  }
}

proof fn comes_round(slots: [Slot], id: SensorId, limit: Int, now: u32) {
  require 1 <= limit <= slots.size <= max_table_size, gaps.always_comes_within(slots, id, limit)
  claim any wait in 1..=limit { slots[(now + wait) % slots.size] == :sensor(id) }

  from = now % slots.size
  prove every at in from + 1..=from + limit {
    if gaps.is_sent(slots, id, at) { slots[(now + (at - from)) % slots.size] == :sensor(id) }
  }
}
