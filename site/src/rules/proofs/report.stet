// Lemmas for the claims on what a report shows.
part of report

pub spec fn is_known(slot: Slot, sensors: [Sensor]) -> Bool {
  if slot is :sensor(id) { is_among(id, sensors) } else { true }
}

pub proof fn sends_known_sensors(group: Group, sensors: [Sensor], turn: Size) {
  require is_listing_only(group, sensors)
  claim is_known(rotation.sender(group, turn), sensors)

  size = group.entries.size
  if size > 0 and group.entries[turn % size].item is :group(inner) {
    sends_known_sensors(inner, sensors, turn / size)
  }
}

// No slot is counted for two sensors, since their ids differ.
proof fn turns_add_up(slots: [Slot], sensors: [Sensor], channels: [Channel]) {
  require channels.size == sensors.size
  require every later in 0..sensors.size {
    every earlier in 0..later { sensors[earlier].id != sensors[later].id }
  }

  require every at, channel in channels {
    channel.turns == slots.count(slot => slot.holds(sensors[at].id))
  }

  claim channels.sum(channel => Int(channel.turns)) + slots.count(slot => slot is :idle)
    == slots.count(slot => is_known(slot, sensors))

  if sensors.size > 0 {
    last = sensors.size - 1
    turns_add_up(slots, sensors[..last], channels[..last])
  }
}

proof fn comes_round(slots: [Slot], id: SensorId, limit: Int, now: u32) {
  require 1 <= limit <= slots.size <= max_table_size, gaps.always_comes_within(slots, id, limit)
  claim any wait in 1..=limit { slots[(now + wait) % slots.size] == :sensor(id) }

  from = now % slots.size
  prove every at in from + 1..=from + limit {
    if gaps.is_sent(slots, id, at) { slots[(now + (at - from)) % slots.size] == :sensor(id) }
  }
}

// A gap that's too long is a wait that's too long, from the reading that starts it.
proof fn passes_when_served(channel: Channel, slots: [Slot], link: LinkRate) {
  require slots.size > 0, is_true_of(channel, slots, link)
  claim channel.passes() == is_served(channel.sensor, slots, link)

  allowed = channel.sensor.gap_allowed(link)
  if not channel.is_gap_met {
    prove not gaps.comes_within(slots, channel.sensor.id, channel.gap?.start else 0, allowed)
  }
}
