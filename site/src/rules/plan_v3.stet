// The third version of a saved plan, which gave out channels in order, and so only counted them.
import json { Json }
import ./channel_numbers { max_channels }
import ./outline { Group, SensorId }
import ./plan { Plan, Roster, have_distinct_ids, lists_only }
import ./plan_v2 { PlanV2 }
import ./sensor { LinkRate }

// This was the limit in this version of the format, and in those before it.
pub const old_max_sensors = 40

pub type ChannelCount = Int where 0 <= it <= max_channels

pub data PlanV3 { link: LinkRate, sensors: Roster, outline: Group, channels_used: ChannelCount }
  where sensors.size <= old_max_sensors
    and have_distinct_ids(sensors)
    and sensors.all(sensor => sensor.channel() <= channels_used)
    and lists_only(outline, sensors)
    and outline.is_well_formed()

pub PlanV3 is Json {
  version = 3
  fn upgrade(take old: PlanV2) -> PlanV3 { old.upgraded() }
}

pub fn PlanV3.upgraded(self) -> Plan {
  claim result.link == @link and result.sensors == @sensors and result.outline == @outline
  claim every id in 0..255 { result.used_ids.has(id) == (id + 1 <= @channels_used) }

  // The sensors add no id, but Stet's check that an upgrade can't panic only sees so with them.
  used_ids = first_ids(@channels_used).union(Set.of(@sensors.map(sensor => sensor.id)))
  Plan { link: @link, sensors: @sensors, outline: @outline, used_ids }
}

// The ids of the channels from 1 to `count`.
fn first_ids(count: ChannelCount) -> Set<SensorId> {
  claim every id in 0..255 { result.has(id) == (id + 1 <= count) }

  var ids = Set<SensorId>()
  for id in 0..count { ids.add(id) }

  ids
}
