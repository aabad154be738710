// A plan is everything that an engineer decides: the link's speed, the sensors, the outline and
// the size of the radio's table.
import json { Json }
import ./outline { EntryId, Group, Item, Name, SensorId }
import ./plan_v3 { PlanV3 }
import ./rotation { Slot, is_back_after, sender, unroll }
import ./sensor { LinkRate, Sensor, hue_for }
import ./sensor_names { are_alike, have_clear_names }

part proofs/deletion

pub const max_sensors = 120

pub type Roster = List<Sensor> where have_clear_names(it)

pub const max_channels = 255

// With no size, the table is one cycle, so this mustn't be less than `rotation.max_cycle`.
pub const max_table_size = 10_000

pub type TableSize = Int where 1 <= it <= max_table_size

// `used_ids` stands for every channel that the plan has ever used, even for a deleted sensor. With
// no `table_size`, the exported table is one cycle.
pub data Plan {
  link: LinkRate,
  sensors: Roster,
  outline: Group,
  used_ids: Set<SensorId>,
  table_size: TableSize? = none,
}
  where sensors.size <= max_sensors
    and have_distinct_ids(sensors)
    and sensors.all(sensor => used_ids.has(sensor.id))
    and lists_only(outline, sensors)
    and outline.is_well_formed()

pub Plan is Json {
  is_saved = true
  version = 4
  fn upgrade(take old: PlanV3) -> Plan { old.upgraded() }
}

pub fn have_distinct_ids(sensors: [Sensor]) -> Bool {
  claim result == every later in 0..sensors.size {
    every earlier in 0..later { sensors[earlier].id != sensors[later].id }
  }

  for at, sensor in sensors {
    if is_among(sensor.id, sensors[..at]) { return false }
  }

  true
}

pub fn is_among(id: SensorId, sensors: [Sensor]) -> Bool { sensors.any(sensor => sensor.id == id) }

pub fn lists_only(group: Group, sensors: [Sensor]) -> Bool {
  claim result == is_listing_only(group, sensors)

  group.entries.all(entry => match entry.item {
    :sensor(id) => is_among(id, sensors)
    :idle => true
    :group(inner) => lists_only(inner, sensors)
  })
}

pub spec fn is_listing_only(group: Group, sensors: [Sensor]) -> Bool {
  every entry in group.entries {
    match entry.item {
      :sensor(id) => is_among(id, sensors)
      :idle => true
      :group(inner) => is_listing_only(inner, sensors)
    }
  }
}

pub fn Plan.sensor(self, id: SensorId) -> read Sensor? {
  @sensors.first_where(sensor => sensor.id == id)
}

pub fn Plan.sensor_named(self, name: Str) -> read Sensor? {
  @sensors.first_where(sensor => are_alike(name, sensor.name))
}

pub fn Plan.name_of(self, item: Item) -> Text {
  match item {
    :sensor(id) => @sensor(id)?.name else panic("a plan lists only its own sensors")
    :idle => "Idle"
    :group(group) => group.name
  }
}

// The name of an entry of the outline, or of the outline itself.
pub fn Plan.label(self, id: EntryId) -> Text {
  if @outline.item(id) is some(item) { @name_of(item) } else { @outline.name }
}

pub fn Plan.has_unused_channel(self) -> Bool {
  claim result == any id in 0..255 { not @used_ids.has(id) }

  for id in 0..max_channels {
    if not @used_ids.has(id) { return true }
  }

  false
}

pub type ChannelFault = held(by: Name) | used

// Says why a new sensor can't have this channel, if it can't.
pub fn Plan.channel_fault(self, id: SensorId) -> ChannelFault? {
  claim (result is none)
    == if @has_unused_channel() { not @used_ids.has(id) } else { not is_among(id, @sensors) }

  if @sensor(id) is some(holder) { return :held(holder.name) }
  if @used_ids.has(id) and @has_unused_channel() { :used } else { none }
}

pub fn Plan.can_add(self, id: SensorId) -> Bool {
  @sensors.size < max_sensors and @channel_fault(id) is none
}

// Returns a sensor to fill in, with a channel and a color of its own, or none if the plan is full.
pub fn Plan.draft_sensor(self) -> Sensor? {
  claim (result is none) == (@sensors.size >= 120)
  claim if result is some(draft) { not is_among(draft.id, @sensors) }

  // It's the lowest channel that has never been used, or else the lowest that's free.
  claim if result is some(draft) {
    if @has_unused_channel() {
      not @used_ids.has(draft.id) and every lower in 0..draft.id { @used_ids.has(lower) }
    } else {
      every lower in 0..draft.id { is_among(lower, @sensors) }
    }
  }

  if @sensors.size >= max_sensors { return none }
  var id = 0
  while not @can_add(id) { id += 1 }

  Sensor { id, name: "New sensor", hue: hue_for(id), min_rate: 5, max_gap: 250 }
}

// The name has to be one with no fault. `seen` is the sensor that the person was shown, or none for
// a new one. An id won't do, since another tab may have changed what it stands for.
pub fn Plan.with_sensor(self, sensor: Sensor, seen: Sensor? = none) -> Plan {
  proved require @sensor(sensor.id) == seen
  proved require seen is not none or @can_add(sensor.id)
  claim result.link == @link and result.outline == @outline and result.sensors.has(sensor)
  claim result.table_size == @table_size
  claim result.sensors.size == @sensors.size + if is_among(sensor.id, @sensors) { 0 } else { 1 }
  claim every at, other in @sensors { other.id == sensor.id or result.sensors[at] == other }

  // Nothing is lost but the sensor that the person saw, just as they saw it.
  claim every other in @sensors { other == seen or result.sensors.has(other) }

  // A receiver with an older list mustn't take a new sensor for one that's gone.
  claim if @has_unused_channel() {
    every now in result.sensors { is_among(now.id, @sensors) or not @used_ids.has(now.id) }
  }

  // It uses up its own channel, and no other.
  claim every id in 0..255 {
    result.used_ids.has(id) == (@used_ids.has(id) or id == sensor.id)
  }

  var sensors: List<Sensor> = @sensors, used_ids = @used_ids
  used_ids.add(sensor.id)
  match sensors.find_where(other => other.id == sensor.id) {
    some(at) => sensors[at] = sensor
    none => sensors.push(sensor)
  }

  Plan { ..self, sensors, used_ids }
}

// The sensor's listings become idle slots, so that every other sensor keeps its turns.
pub fn Plan.without_sensor(self, seen: Sensor) -> Plan {
  proved require @sensor(seen.id) == seen
  claim result.link == @link and result.sensors == @sensors.filter(sensor => sensor.id != seen.id)
  claim every other in @sensors { other == seen or result.sensors.has(other) }
  claim result.used_ids == @used_ids and result.table_size == @table_size
  claim is_silenced(result.outline, @outline, [seen])
  claim idles_only(unroll(result.outline), unroll(@outline), [seen])

  @without_sensors([seen])
}

pub fn Plan.without_sensors(self, gone: [Sensor]) -> Plan {
  proved require every seen in gone { @sensors.has(seen) }
  claim result.link == @link and result.used_ids == @used_ids and result.table_size == @table_size
  claim result.sensors == @sensors.filter(sensor => not is_among(sensor.id, gone))
  claim is_silenced(result.outline, @outline, gone)
  claim idles_only(unroll(result.outline), unroll(@outline), gone)

  var outline = @outline
  silence(edit outline, gone)
  proof keeps_its_slots(outline, @outline, gone)
  Plan { ..self, sensors: @sensors.filter(sensor => not is_among(sensor.id, gone)), outline }
}

fn silence(edit group: Group, gone: [Sensor]) {
  claim is_silenced(group, old group, gone)

  for edit entry in group.entries {
    if entry.item is :sensor(id) and is_among(id, gone) { entry.item = :idle }
    if edit entry.item is :group(inner) { silence(edit inner, gone) }
  }
}

// The two outlines are the same, except that these sensors' listings have become idle slots.
pub spec fn is_silenced(after: Group, before: Group, gone: [Sensor]) -> Bool {
  after.name == before.name
    and after.entries.size == before.entries.size
    and every at, entry in before.entries {
      after.entries[at].id == entry.id and match entry.item {
        :sensor(id) => after.entries[at].item
          == if is_among(id, gone) { Item.idle } else { entry.item }
        :idle => after.entries[at].item is :idle
        :group(inner) =>
          after.entries[at].item is :group(changed) and is_silenced(changed, inner, gone)
      }
    }
}

// The cycle keeps its length, these sensors' slots go idle, and every other slot is as it was.
pub spec fn idles_only(after: List<Slot>?, before: List<Slot>?, gone: [Sensor]) -> Bool {
  was = before else return after is none
  after is some(now)
    and now.size == was.size
    and every at, slot in was { now[at] == silenced(slot, gone) }
}

pub spec fn silenced(slot: Slot, gone: [Sensor]) -> Slot {
  if slot is :sensor(id) and is_among(id, gone) { :idle } else { slot }
}

// The harm that the rule about names guards against, in any plan, wherever it came from.
pub proof fn a_name_means_one_sensor(plan: Plan, first: Size, second: Size) {
  require first < plan.sensors.size, second < plan.sensors.size
  claim not plan.sensors[first].name.is_blank() and plan.sensors[first].name != "idle"
  claim if plan.sensors[first].name == plan.sensors[second].name { first == second }
}
