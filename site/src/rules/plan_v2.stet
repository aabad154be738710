// The second version of a saved plan, which didn't remember the channels of deleted sensors.
import json { Json }
import ./outline { Group }
import ./plan { Roster, have_distinct_ids, is_among, lists_only }
import ./plan_v1 { PlanV1 }
import ./plan_v3 { ChannelCount, PlanV3, old_max_sensors }
import ./sensor { LinkRate, Sensor }

pub data PlanV2 { link: LinkRate, sensors: Roster, outline: Group }
  where sensors.size <= old_max_sensors
    and have_distinct_ids(sensors)
    and lists_only(outline, sensors)
    and outline.is_well_formed()

pub PlanV2 is Json {
  version = 2
  fn upgrade(take old: PlanV1) -> PlanV2 { old.upgraded() }
}

// A free channel below the highest may have been a deleted sensor's, so it counts as used.
pub fn PlanV2.upgraded(self) -> PlanV3 {
  claim result.link == @link and result.sensors == @sensors and result.outline == @outline
  claim if result.channels_used > 0 { is_among(result.channels_used - 1, @sensors) }

  PlanV3 {
    link: @link,
    sensors: @sensors,
    outline: @outline,
    channels_used: highest_channel(@sensors),
  }
}

// Returns 0 if there are no sensors.
fn highest_channel(sensors: [Sensor]) -> ChannelCount {
  claim every sensor in sensors { sensor.id + 1 <= result }
  claim if sensors.is_empty() { result == 0 } else { is_among(result - 1, sensors) }

  sensors.max_by(sensor => sensor.id)?.channel() else 0
}
