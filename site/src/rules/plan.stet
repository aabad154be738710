// A plan is everything that an engineer decides: the link's speed, the sensors and the outline.
import ./outline { EntryId, Group, Item, SensorId }
import ./sensor { LinkRate, Sensor }

pub const max_sensors = 40

pub data Plan { link: LinkRate, sensors: List<Sensor>, outline: Group }
  where sensors.size <= max_sensors
    and have_distinct_ids(sensors)
    and lists_only(outline, sensors)
    and outline.is_well_formed()

pub fn have_distinct_ids(sensors: [Sensor]) -> Bool {
  claim result == every later in 0..sensors.size {
    every earlier in 0..later { sensors[earlier].id != sensors[later].id }
  }

  for at, sensor in sensors {
    invariant every later in 0..at {
      every earlier in 0..later { sensors[earlier].id != sensors[later].id }
    }

    if is_among(sensor.id, sensors[..at]) { return false }
  }

  true
}

pub fn is_among(id: SensorId, sensors: [Sensor]) -> Bool { sensors.any(sensor => sensor.id == id) }

pub fn lists_only(group: Group, sensors: [Sensor]) -> Bool {
  claim result == is_listing_only(group, sensors)

  group.entries.all(entry => match entry.item {
    :sensor(id) => is_among(id, sensors)
    :idle => true
    :group(inner) => lists_only(inner, sensors)
  })
}

pub spec fn is_listing_only(group: Group, sensors: [Sensor]) -> Bool {
  every entry in group.entries {
    match entry.item {
      :sensor(id) => is_among(id, sensors)
      :idle => true
      :group(inner) => is_listing_only(inner, sensors)
    }
  }
}

pub fn Plan.sensor(self, id: SensorId) -> read Sensor? {
  @sensors.first_where(sensor => sensor.id == id)
}

pub fn Plan.name_of(self, item: Item) -> Text {
  match item {
    :sensor(id) => @sensor(id)?.name else panic("a plan lists only its own sensors")
    :idle => "Idle"
    :group(group) => group.name
  }
}

// The name of an entry of the outline, or of the outline itself.
pub fn Plan.label(self, id: EntryId) -> Text {
  if @outline.item(id) is some(item) { @name_of(item) } else { @outline.name }
}
