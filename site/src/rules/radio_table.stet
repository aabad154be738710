// The table that the radio sends over and over, which may have to be of one fixed size.
import ./plan { TableSize }
import ./report { Report, is_true_of, measure }

// Goes round the cycle until the table is full, or returns none if one cycle doesn't fit. The
// sensors are measured again, since a last cycle that's cut short changes their rates and gaps.
pub fn filled(cycle: Report, table_size: TableSize?) -> Report? {
  require cycle.slots.size > 0
  claim (result is none) == (table_size is some(size) and size < cycle.slots.size)
  claim if table_size is none { result == cycle }
  claim if table_size is some(size) and result is some(table) {
    table.link == cycle.link
      and table.slots.size == size
      and (every at, slot in table.slots { slot == cycle.slots[at % cycle.slots.size] })
      and table.channels.size == cycle.channels.size
      and every at, channel in table.channels {
        channel.sensor == cycle.channels[at].sensor and is_true_of(channel, table.slots, cycle.link)
      }
  }

  size = table_size else return cycle
  if size < cycle.slots.size { return none }

  slots = List.filled_by(size, at => cycle.slots[at % cycle.slots.size])
  channels = cycle.channels.map(channel => measure(channel.sensor, slots, cycle.link))
  idle_slots = slots.count(slot => slot is :idle)
  Report { link: cycle.link, slots, channels, idle_slots }
}
