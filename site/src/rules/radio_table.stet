// The table that the radio sends over and over, which may have to be of one fixed size.
import ./plan { Plan, TableSize }
import ./rotation { Slot, sender, unroll }

// How a cycle stands to the table size.
pub type Sizing = blank | fits(TableSize) | too_small(TableSize)

pub fn sizing_of(cycle: Size, table_size: TableSize?) -> Sizing {
  size = table_size else return :blank
  if cycle <= size { :fits(size) } else { :too_small(size) }
}

// Goes round the cycle until the table is full. With no size that it fits, it stays one cycle.
pub fn filled(take cycle: List<Slot>, sizing: Sizing) -> List<Slot> {
  require cycle.size > 0

  :fits(size) = sizing else return cycle
  List.filled_by(size, at => cycle[at % cycle.size])
}

// The plan has a transmission table to export.
pub spec fn has_table(plan: Plan) -> Bool {
  unroll(plan.outline) is some(cycle) and if plan.table_size is some(size) { cycle.size <= size }
}

// These slots are that table, going only by the rotating groups and the size.
pub spec fn is_table_of(table: [Slot], plan: Plan) -> Bool {
  has_table(plan)
    and table.size == (plan.table_size else unroll(plan.outline)?.size else 0)
    and every at, slot in table { slot == sender(plan.outline, at) }
}
