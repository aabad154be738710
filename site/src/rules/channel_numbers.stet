// Which channel a new sensor may have. A receiver may still know a deleted sensor's channel by that
// sensor's name, so none is used again while the plan has one that it has never used.
import ./outline { Name, SensorId }
import ./plan { Plan, is_among, max_sensors }
import ./sensor { Sensor, hue_for }

pub const max_channels = 255

pub fn has_unused_channel(plan: Plan) -> Bool {
  claim result == any id in 0..255 { not plan.used_ids.has(id) }

  for id in 0..max_channels {
    if not plan.used_ids.has(id) { return true }
  }

  false
}

pub type ChannelFault = held(by: Name) | used

// Says why a new sensor can't have this channel, if it can't.
pub fn channel_fault(plan: Plan, id: SensorId) -> ChannelFault? {
  claim (result is none)
    == if has_unused_channel(plan) {
      not plan.used_ids.has(id)
    } else {
      not is_among(id, plan.sensors)
    }

  if plan.sensor(id) is some(holder) { return :held(holder.name) }
  if plan.used_ids.has(id) and has_unused_channel(plan) { :used } else { none }
}

pub fn can_add(plan: Plan, id: SensorId) -> Bool {
  plan.sensors.size < max_sensors and channel_fault(plan, id) is none
}

// Returns a sensor to fill in, with a channel and a color of its own, or none if the plan is full.
pub fn draft_sensor(plan: Plan) -> Sensor? {
  claim (result is none) == (plan.sensors.size >= 120)
  claim if result is some(draft) { not is_among(draft.id, plan.sensors) }

  // It's the lowest channel that has never been used, or else the lowest that's free.
  claim if result is some(draft) {
    if has_unused_channel(plan) {
      not plan.used_ids.has(draft.id) and every lower in 0..draft.id { plan.used_ids.has(lower) }
    } else {
      every lower in 0..draft.id { is_among(lower, plan.sensors) }
    }
  }

  if plan.sensors.size >= max_sensors { return none }
  var id = 0
  while not can_add(plan, id) { id += 1 }

  Sensor { id, name: "New sensor", hue: hue_for(id), min_rate: 5, max_gap: 250 }
}
