// A plan is everything that an engineer decides: the link's speed, the sensors and the outline.
import json { Json }
import unicode
import ./outline { EntryId, Group, Item, SensorId }
import ./sensor { Hue, LinkRate, Sensor }

pub const max_sensors = 40

pub data Plan { link: LinkRate, sensors: List<Sensor>, outline: Group }
  where sensors.size <= max_sensors
    and have_distinct_ids(sensors)
    and lists_only(outline, sensors)
    and outline.is_well_formed()

Plan is Json

pub fn have_distinct_ids(sensors: [Sensor]) -> Bool {
  claim result == every later in 0..sensors.size {
    every earlier in 0..later { sensors[earlier].id != sensors[later].id }
  }

  for at, sensor in sensors {
    if is_among(sensor.id, sensors[..at]) { return false }
  }

  true
}

pub fn is_among(id: SensorId, sensors: [Sensor]) -> Bool { sensors.any(sensor => sensor.id == id) }

pub fn lists_only(group: Group, sensors: [Sensor]) -> Bool {
  claim result == is_listing_only(group, sensors)

  group.entries.all(entry => match entry.item {
    :sensor(id) => is_among(id, sensors)
    :idle => true
    :group(inner) => lists_only(inner, sensors)
  })
}

pub spec fn is_listing_only(group: Group, sensors: [Sensor]) -> Bool {
  every entry in group.entries {
    match entry.item {
      :sensor(id) => is_among(id, sensors)
      :idle => true
      :group(inner) => is_listing_only(inner, sensors)
    }
  }
}

pub fn Plan.sensor(self, id: SensorId) -> read Sensor? {
  @sensors.first_where(sensor => sensor.id == id)
}

pub fn Plan.name_of(self, item: Item) -> Text {
  match item {
    :sensor(id) => @sensor(id)?.name else panic("a plan lists only its own sensors")
    :idle => "Idle"
    :group(group) => group.name
  }
}

// The name of an entry of the outline, or of the outline itself.
pub fn Plan.label(self, id: EntryId) -> Text {
  if @outline.item(id) is some(item) { @name_of(item) } else { @outline.name }
}

// Returns a sensor to fill in, with an id and a color of its own, or none if the plan is full.
pub fn Plan.draft_sensor(self) -> Sensor? {
  if @sensors.size >= max_sensors { return none }
  var id = 0
  while is_among(id, @sensors) { id += 1 }

  // Steps of the golden angle keep the colors far apart.
  Sensor { id, name: "New sensor", hue: Hue((190 + id * 137) % 360), min_rate: 5, max_gap: 250 }
}

// Whether the name would be mistaken for an idle slot, or for a sensor other than `own_id`.
pub fn Plan.is_name_taken(self, name: Str, own_id: SensorId) -> Bool {
  wanted = unicode.name_key(name)
  wanted == unicode.name_key("Idle")
    or @sensors.any(other => other.id != own_id and unicode.name_key(other.name) == wanted)
}

pub fn Plan.with_sensor(self, sensor: Sensor) -> Plan {
  var sensors = @sensors
  match sensors.find_where(other => other.id == sensor.id) {
    some(at) => sensors[at] = sensor
    none => sensors.push(sensor)
  }

  Plan { ..self, sensors }
}

// The sensor's listings become idle slots, so that every other sensor keeps its turns.
pub fn Plan.without_sensor(self, id: SensorId) -> Plan {
  var outline = @outline
  silence(edit outline, id)
  Plan { link: @link, sensors: @sensors.filter(sensor => sensor.id != id), outline }
}

fn silence(edit group: Group, id: SensorId) {
  for edit entry in group.entries {
    if entry.item == :sensor(id) { entry.item = :idle }
    if edit entry.item is :group(inner) { silence(edit inner, id) }
  }
}
