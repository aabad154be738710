// Finds the silences between a sensor's readings, in a cycle that repeats.
import ./outline { SensorId }
import ./rotation { Slot }

// A reading goes out in the slot `start`, and the next one `length` slots later. So a sensor that
// has every slot has gaps of 1, and one that's sent once has a gap of the whole cycle.
pub data Gap { start: Size, length: Size }

pub fn Gap.wraps(self, cycle: Size) -> Bool { @start + @length >= cycle }

// Whether the sensor is sent in slot `at` of two cycles that run one after the other.
pub spec fn is_sent(slots: [Slot], sensor: SensorId, at: Int) -> Bool {
  0 <= at < 2 * slots.size
    and slots[if at < slots.size { at } else { at - slots.size }] == :sensor(sensor)
}

// The gap runs from one reading to the very next.
pub spec fn is_gap(slots: [Slot], sensor: SensorId, gap: Gap) -> Bool {
  gap.start < slots.size
    and 1 <= gap.length <= slots.size
    and is_sent(slots, sensor, gap.start)
    and is_sent(slots, sensor, gap.start + gap.length)
    and every at in gap.start + 1..gap.start + gap.length { not is_sent(slots, sensor, at) }
}

// Wherever in the cycle you start waiting, a reading comes within `wait` slots.
pub spec fn always_comes_within(slots: [Slot], sensor: SensorId, wait: Int) -> Bool {
  every from in 0..slots.size { comes_within(slots, sensor, from, wait) }
}

pub spec fn comes_within(slots: [Slot], sensor: SensorId, from: Int, wait: Int) -> Bool {
  any at in from + 1..=from + wait { is_sent(slots, sensor, at) }
}

// Returns none for a sensor that's never sent. The gap that wraps into the next cycle wins a tie,
// and otherwise the earliest does.
pub fn longest_gap(slots: [Slot], sensor: SensorId) -> Gap? {
  claim (result is none) == not slots.has(:sensor(sensor))
  claim if result is some(gap) {
    is_gap(slots, sensor, gap) and always_comes_within(slots, sensor, gap.length)
  }

  first = try slots.find_where(slot => slot.holds(sensor))
  last = try slots.find_last_where(slot => slot.holds(sensor))
  var longest = Gap { start: last, length: first + slots.size - last }
  var previous = first
  for at in first + 1..=last {
    invariant first <= previous < at and is_sent(slots, sensor, previous)
    invariant every between in previous + 1..at { not is_sent(slots, sensor, between) }
    invariant is_gap(slots, sensor, longest) and longest.length >= first + slots.size - last
    invariant every from in first..previous { comes_within(slots, sensor, from, longest.length) }

    if not slots[at].holds(sensor) { continue }
    if at - previous > longest.length { longest = Gap { start: previous, length: at - previous } }
    prove is_sent(slots, sensor, at)
    previous = at
  }

  prove is_sent(slots, sensor, first) and is_sent(slots, sensor, first + slots.size)
  longest
}

// Returns the gap after each of the sensor's readings, in order.
pub fn all_gaps(slots: [Slot], sensor: SensorId) -> List<Gap> {
  var readings = List<Size>()
  for at, slot in slots {
    if slot.holds(sensor) { readings.push(at) }
  }

  List.filled_by(readings.size, index => {
    next = readings.get(index + 1) else (readings[0] + slots.size)
    Gap { start: readings[index], length: next - readings[index] }
  })
}
