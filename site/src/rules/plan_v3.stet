// The third version of a saved plan, which gave out channels in order, and so only counted them.
import json { Json }
import ./outline { Group }
import ./plan {
  ChannelCount, Plan, Roster, first_ids, have_distinct_ids, lists_only, old_max_sensors,
}
import ./plan_v2 { PlanV2 }
import ./sensor { LinkRate }

pub data PlanV3 { link: LinkRate, sensors: Roster, outline: Group, channels_used: ChannelCount }
  where sensors.size <= old_max_sensors
    and have_distinct_ids(sensors)
    and sensors.all(sensor => sensor.channel() <= channels_used)
    and lists_only(outline, sensors)
    and outline.is_well_formed()

pub PlanV3 is Json {
  version = 3
  fn upgrade(take old: PlanV2) -> PlanV3 { old.upgraded() }
}

pub fn PlanV3.upgraded(self) -> Plan {
  claim result.link == @link and result.sensors == @sensors and result.outline == @outline
  claim every id in 0..255 { result.used_ids.has(id) == (id + 1 <= @channels_used) }

  // The sensors add no id, but Stet's check that an upgrade can't panic only sees so with them.
  used_ids = first_ids(@channels_used).union(Set.of(@sensors.map(sensor => sensor.id)))
  Plan { link: @link, sensors: @sensors, outline: @outline, used_ids }
}
