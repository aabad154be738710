// Saves a sensor in a plan, or deletes some from it. Neither moves another sensor's slots.
import ./channel_numbers { can_add, has_unused_channel }
import ./outline { Group, Item }
import ./plan { Plan, is_among }
import ./rotation { Slot, is_back_after, sender, unroll }
import ./sensor { Sensor }

part proofs/deletion

// The name has to be one with no fault. `seen` is the sensor that the person was shown, or none for
// a new one. An id won't do, since another tab may have changed what it stands for.
pub fn with_sensor(plan: Plan, sensor: Sensor, seen: Sensor? = none) -> Plan {
  proved require plan.sensor(sensor.id) == seen
  proved require seen is not none or can_add(plan, sensor.id)
  claim result.link == plan.link and result.outline == plan.outline and result.sensors.has(sensor)
  claim result.table_size == plan.table_size
  claim result.sensors.size
    == plan.sensors.size + if is_among(sensor.id, plan.sensors) { 0 } else { 1 }
  claim every at, other in plan.sensors { other.id == sensor.id or result.sensors[at] == other }

  // Nothing is lost but the sensor that the person saw, just as they saw it.
  claim every other in plan.sensors { other == seen or result.sensors.has(other) }

  // A receiver with an older list mustn't take a new sensor for one that's gone.
  claim if has_unused_channel(plan) {
    every now in result.sensors {
      is_among(now.id, plan.sensors) or not plan.used_ids.has(now.id)
    }
  }

  // It uses up its own channel, and no other.
  claim every id in 0..255 {
    result.used_ids.has(id) == (plan.used_ids.has(id) or id == sensor.id)
  }

  var sensors: List<Sensor> = plan.sensors, used_ids = plan.used_ids
  used_ids.add(sensor.id)
  match sensors.find_where(other => other.id == sensor.id) {
    some(at) => sensors[at] = sensor
    none => sensors.push(sensor)
  }

  Plan { ..plan, sensors, used_ids }
}

// The sensor's listings become idle slots, so that every other sensor keeps its turns.
pub fn without_sensor(plan: Plan, seen: Sensor) -> Plan {
  proved require plan.sensor(seen.id) == seen
  claim result.link == plan.link
    and result.sensors == plan.sensors.filter(sensor => sensor.id != seen.id)
  claim every other in plan.sensors { other == seen or result.sensors.has(other) }
  claim result.used_ids == plan.used_ids and result.table_size == plan.table_size
  claim is_silenced(result.outline, plan.outline, [seen])
  claim idles_only(unroll(result.outline), unroll(plan.outline), [seen])

  without_sensors(plan, [seen])
}

pub fn without_sensors(plan: Plan, gone: [Sensor]) -> Plan {
  proved require every seen in gone { plan.sensors.has(seen) }
  claim result.link == plan.link
    and result.used_ids == plan.used_ids
    and result.table_size == plan.table_size
  claim result.sensors == plan.sensors.filter(sensor => not is_among(sensor.id, gone))
  claim is_silenced(result.outline, plan.outline, gone)
  claim idles_only(unroll(result.outline), unroll(plan.outline), gone)

  var outline = plan.outline
  silence(edit outline, gone)
  proof keeps_its_slots(outline, plan.outline, gone)
  Plan { ..plan, sensors: plan.sensors.filter(sensor => not is_among(sensor.id, gone)), outline }
}

fn silence(edit group: Group, gone: [Sensor]) {
  claim is_silenced(group, old group, gone)

  for edit entry in group.entries {
    if entry.item is :sensor(id) and is_among(id, gone) { entry.item = :idle }
    if edit entry.item is :group(inner) { silence(edit inner, gone) }
  }
}

// The two outlines are the same, except that these sensors' listings have become idle slots.
pub spec fn is_silenced(after: Group, before: Group, gone: [Sensor]) -> Bool {
  after.name == before.name
    and after.entries.size == before.entries.size
    and every at, entry in before.entries {
      after.entries[at].id == entry.id and match entry.item {
        :sensor(id) => after.entries[at].item
          == if is_among(id, gone) { Item.idle } else { entry.item }
        :idle => after.entries[at].item is :idle
        :group(inner) =>
          after.entries[at].item is :group(changed) and is_silenced(changed, inner, gone)
      }
    }
}

// The cycle keeps its length, these sensors' slots go idle, and every other slot is as it was.
pub spec fn idles_only(after: List<Slot>?, before: List<Slot>?, gone: [Sensor]) -> Bool {
  was = before else return after is none
  after is some(now)
    and now.size == was.size
    and every at, slot in was { now[at] == silenced(slot, gone) }
}

pub spec fn silenced(slot: Slot, gone: [Sensor]) -> Slot {
  if slot is :sensor(id) and is_among(id, gone) { :idle } else { slot }
}
