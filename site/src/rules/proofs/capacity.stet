// Lemmas for the claims on an overloaded link.
part of capacity

// No slot serves two sensors, since their ids differ.
proof fn shares_fit(sensors: [Sensor], slots: [Slot], link: LinkRate) {
  require slots.size > 0
  require every sensor in sensors { is_served(sensor, slots, link) }
  require every later in 0..sensors.size {
    every earlier in 0..later { sensors[earlier].id != sensors[later].id }
  }

  claim sensors.sum(sensor => least_share(sensor, link)) * slots.size
    <= whole_link * slots.count(slot => slot is :sensor(id) and is_among(id, sensors))

  if sensors.size > 0 {
    last = sensors.size - 1
    shares_fit(sensors[..last], slots, link)
    takes_its_share(sensors[last], slots, link)
    prove slots.count(slot => slot is :sensor(id) and is_among(id, sensors))
      == slots.count(slot => slot is :sensor(id) and is_among(id, sensors[..last]))
        + slots.count(slot => slot.holds(sensors[last].id))
  }
}

proof fn takes_its_share(sensor: Sensor, slots: [Slot], link: LinkRate) {
  require slots.size > 0, is_served(sensor, slots, link)
  claim sensor.gap_allowed(link) > 0
  claim least_share(sensor, link) * slots.size
    <= whole_link * slots.count(slot => slot.holds(sensor.id))

  allowed = sensor.gap_allowed(link)
  turns = slots.count(slot => slot.holds(sensor.id))
  readings_cover_the_slots(slots, sensor.id, allowed)
  rounded_share_fits(1, allowed, turns, slots.size)
  rounded_share_fits(sensor.min_rate.units, 10 * link, turns, slots.size)
}

proof fn rounded_share_fits(top: Int, bottom: Int, turns: Int, slot_count: Int) {
  require top >= 0, bottom > 0, slot_count > 0, top * slot_count <= turns * bottom
  claim whole_link * top / bottom * slot_count <= whole_link * turns
}

// Each reading is followed by another within `wait` slots, so it takes many to get round them all.
proof fn readings_cover_the_slots(slots: [Slot], id: SensorId, wait: Int) {
  require slots.size > 0, always_comes_within(slots, id, wait)
  claim wait > 0 and slots.count(slot => slot.holds(id)) * wait >= slots.size

  if slots.find_where(slot => slot.holds(id)) is some(first) {
    readings_reach(slots, id, wait, first, slots.size, first + slots.size)
  }
}

// If nothing is heard from `end` until `next`, the readings before `end` have to reach that far.
proof fn readings_reach(slots: [Slot], id: SensorId, wait: Int, first: Int, end: Int, next: Int) {
  require always_comes_within(slots, id, wait), wait > 0
  require 0 <= first < end <= slots.size, end <= next, is_sent(slots, id, first)
  require every at in end..next { not is_sent(slots, id, at) }
  claim slots[..end].count(slot => slot.holds(id)) * wait >= next - first
  decreases end

  last = end - 1
  if is_sent(slots, id, last) {
    if last > first { readings_reach(slots, id, wait, first, last, last) }
  } else {
    readings_reach(slots, id, wait, first, last, next)
  }
}
