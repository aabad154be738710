// A plan is everything that an engineer decides: the link's speed, the sensors, the outline and
// the size of the radio's table.
import json { Json }
import ./outline { EntryId, Group, Item, SensorId }
import ./plan_v3 { PlanV3 }
import ./sensor { LinkRate, Sensor }
import ./sensor_names { have_clear_names }

pub const max_sensors = 120

pub type Roster = List<Sensor> where have_clear_names(it)

// With no size, the table is one cycle, so this mustn't be less than `rotation.max_cycle`.
pub const max_table_size = 10_000

pub type TableSize = Int where 1 <= it <= max_table_size

// `used_ids` stands for every channel that the plan has ever used, even for a deleted sensor. With
// no `table_size`, the exported table is one cycle.
pub data Plan {
  link: LinkRate,
  sensors: Roster,
  outline: Group,
  used_ids: Set<SensorId>,
  table_size: TableSize? = none,
}
  where sensors.size <= max_sensors
    and have_distinct_ids(sensors)
    and sensors.all(sensor => used_ids.has(sensor.id))
    and lists_only(outline, sensors)
    and outline.is_well_formed()

pub Plan is Json {
  is_saved = true
  version = 4
  fn upgrade(take old: PlanV3) -> Plan { old.upgraded() }
}

pub fn have_distinct_ids(sensors: [Sensor]) -> Bool {
  claim result == every later in 0..sensors.size {
    every earlier in 0..later { sensors[earlier].id != sensors[later].id }
  }

  for at, sensor in sensors {
    if is_among(sensor.id, sensors[..at]) { return false }
  }

  true
}

pub fn is_among(id: SensorId, sensors: [Sensor]) -> Bool { sensors.any(sensor => sensor.id == id) }

pub fn lists_only(group: Group, sensors: [Sensor]) -> Bool {
  claim result == is_listing_only(group, sensors)

  group.entries.all(entry => match entry.item {
    :sensor(id) => is_among(id, sensors)
    :idle => true
    :group(inner) => lists_only(inner, sensors)
  })
}

pub spec fn is_listing_only(group: Group, sensors: [Sensor]) -> Bool {
  every entry in group.entries {
    match entry.item {
      :sensor(id) => is_among(id, sensors)
      :idle => true
      :group(inner) => is_listing_only(inner, sensors)
    }
  }
}

pub fn Plan.sensor(self, id: SensorId) -> read Sensor? {
  @sensors.first_where(sensor => sensor.id == id)
}

pub fn Plan.name_of(self, item: Item) -> Text {
  match item {
    :sensor(id) => @sensor(id)?.name else panic("a plan lists only its own sensors")
    :idle => "Idle"
    :group(group) => group.name
  }
}

// The name of an entry of the outline, or of the outline itself.
pub fn Plan.label(self, id: EntryId) -> Text {
  if @outline.item(id) is some(item) { @name_of(item) } else { @outline.name }
}

// The harm that the rule about names guards against, in any plan, wherever it came from.
pub proof fn a_name_means_one_sensor(plan: Plan, first: Size, second: Size) {
  require first < plan.sensors.size, second < plan.sensors.size
  claim not plan.sensors[first].name.is_blank() and plan.sensors[first].name != "idle"
  claim if plan.sensors[first].name == plan.sensors[second].name { first == second }
}
