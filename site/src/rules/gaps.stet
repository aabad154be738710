// Finds the silences between a sensor's readings, in slots that are sent over and over. Those may
// be one cycle of the outline, or a table that cuts a cycle short.
import ./outline { SensorId }
import ./rotation { Slot }

// A reading goes out in the slot `start`, and the next one `length` slots later. So a sensor that
// has every slot has gaps of 1, and one that's sent once has a gap as long as all the slots.
pub data Gap { start: Size, length: Size }

pub fn Gap.wraps(self, slot_count: Size) -> Bool { @start + @length >= slot_count }

// Whether the sensor is sent in slot `at`, as the slots are sent twice in a row.
pub spec fn is_sent(slots: [Slot], sensor: SensorId, at: Int) -> Bool {
  0 <= at < 2 * slots.size
    and slots[if at < slots.size { at } else { at - slots.size }] == :sensor(sensor)
}

// The gap runs from one reading to the very next.
pub spec fn is_gap(slots: [Slot], sensor: SensorId, gap: Gap) -> Bool {
  gap.start < slots.size
    and 1 <= gap.length <= slots.size
    and is_sent(slots, sensor, gap.start)
    and is_sent(slots, sensor, gap.start + gap.length)
    and every at in gap.start + 1..gap.start + gap.length { not is_sent(slots, sensor, at) }
}

// Wherever in the slots you start waiting, a reading comes within `wait` slots.
pub spec fn always_comes_within(slots: [Slot], sensor: SensorId, wait: Int) -> Bool {
  every from in 0..slots.size { comes_within(slots, sensor, from, wait) }
}

pub spec fn comes_within(slots: [Slot], sensor: SensorId, from: Int, wait: Int) -> Bool {
  any at in from + 1..=from + wait { is_sent(slots, sensor, at) }
}

// What some slots give a sensor that's among them: how many readings, where the first and last
// are, and the earliest of the longest gaps between those. That has no length if there's just one.
pub data Tally { turns: Size, first: Size, last: Size, longest: Gap }

// Returns the tally for each id. A table can be long, so one pass does for all the sensors.
pub fn tallies(slots: [Slot]) -> List<Tally?> {
  claim result.size == 255 and every id in 0..255 { is_tally_of(result[id], slots, id, slots.size) }

  var found = List<Tally?>.filled(255, none)
  for at, slot in slots {
    invariant found.size == 255 and every id in 0..255 { is_tally_of(found[id], slots, id, at) }

    :sensor(id) = slot else continue
    found[id] = extended(found[id], at)
  }

  found
}

fn extended(tally: Tally?, at: Size) -> Tally {
  was = tally
    else return Tally { turns: 1, first: at, last: at, longest: Gap { start: at, length: 0 } }
  gap = Gap { start: was.last, length: at - was.last }
  longest = if gap.length > was.longest.length { gap } else { was.longest }
  Tally { turns: was.turns + 1, first: was.first, last: at, longest }
}

// The tally is of the slots before `end`.
pub spec fn is_tally_of(tally: Tally?, slots: [Slot], sensor: SensorId, end: Int) -> Bool {
  0 <= end <= slots.size and match tally {
    none => (every at in 0..end { not is_sent(slots, sensor, at) })
      and slots[..end].count(slot => slot.holds(sensor)) == 0
    some(Tally { turns, first, last, longest }) => first <= last < end
      and turns == slots[..end].count(slot => slot.holds(sensor))
      and is_sent(slots, sensor, first)
      and is_sent(slots, sensor, last)
      and (every at in 0..first { not is_sent(slots, sensor, at) })
      and (every at in last + 1..end { not is_sent(slots, sensor, at) })
      and (longest.length == 0 or is_gap(slots, sensor, longest))
      and every from in first..last { comes_within(slots, sensor, from, longest.length) }
  }
}

// Takes in the gap that wraps from the last slot to the first, which wins a tie.
pub fn Tally.longest_gap(self, slot_count: Size) -> Gap {
  wrap = Gap { start: @last, length: @first + slot_count - @last }
  if @longest.length > wrap.length { @longest } else { wrap }
}

pub proof fn no_wait_is_longer(tally: Tally, slots: [Slot], sensor: SensorId) {
  require is_tally_of(tally, slots, sensor, slots.size)
  claim is_gap(slots, sensor, tally.longest_gap(slots.size))
  claim always_comes_within(slots, sensor, tally.longest_gap(slots.size).length)

  prove is_sent(slots, sensor, tally.first + slots.size)
  prove every at in slots.size..slots.size + tally.first {
    not is_sent(slots, sensor, at - slots.size) and not is_sent(slots, sensor, at)
  }
}

// Returns the gap after each of the sensor's readings, in order.
pub fn all_gaps(slots: [Slot], sensor: SensorId) -> List<Gap> {
  var readings = List<Size>()
  for at, slot in slots {
    if slot.holds(sensor) { readings.push(at) }
  }

  List.filled_by(readings.size, index => {
    next = readings.get(index + 1) else (readings[0] + slots.size)
    Gap { start: readings[index], length: next - readings[index] }
  })
}
