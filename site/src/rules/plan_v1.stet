// The first version of a saved plan, in which nothing but the form checked the sensors' names.
import json { Json }
import ./outline { Group, Name, max_name_length }
import ./plan { have_distinct_ids, is_listing_only, lists_only }
import ./plan_v2 { PlanV2 }
import ./plan_v3 { old_max_sensors }
import ./sensor { LinkRate, Sensor }
import ./sensor_names { have_clear_names, is_clear }

pub data PlanV1 { link: LinkRate, sensors: List<Sensor>, outline: Group }
  where sensors.size <= old_max_sensors
    and have_distinct_ids(sensors)
    and lists_only(outline, sensors)
    and outline.is_well_formed()

pub PlanV1 is Json

// Refusing the plan for a name would lose someone's work, so the name is mended.
pub fn PlanV1.upgraded(self) -> PlanV2 {
  claim result.link == @link and result.outline == @outline
  claim result.sensors.size == @sensors.size and every at, sensor in @sensors {
    result.sensors[at] == Sensor { ..sensor, name: result.sensors[at].name }
  }

  sensors = with_clear_names(@sensors)
  proof still_listed(@outline, @sensors, sensors)
  PlanV2 { link: @link, sensors, outline: @outline }
}

fn with_clear_names(sensors: [Sensor]) -> List<Sensor> {
  claim have_clear_names(result)
  claim result.size == sensors.size
    and every at, sensor in sensors { result[at] == Sensor { ..sensor, name: result[at].name } }

  var mended = List<Sensor>()
  for at, sensor in sensors {
    invariant mended.size == at
    invariant every done in 0..at { is_clear(mended[done].name, mended[..done]) }

    name = if is_clear(sensor.name, mended) {
      sensor.name
    } else {
      numbered(sensor.name, mended, sensors)
    }

    mended.push(Sensor { ..sensor, name })
  }

  mended
}

// Returns a name such as "Gear 2" that none of these sensors has.
fn numbered(name: Name, mended: [Sensor], originals: [Sensor]) -> Name {
  claim is_clear(result, mended)

  // This leaves room for the number.
  stem = if name.is_blank() { "Sensor" } else { name.first_chars(max_name_length - 4) }
  var number: u8 = 1
  loop {
    // An upgrade has to be proved not to panic. Under 80 names are taken, so this never wraps.
    number = number +% 1
    if Name.of("{stem} {number}") is some(found)
        and is_clear(found, mended)
        and is_clear(found, originals) {
      return found
    }
  }
}

proof fn still_listed(group: Group, before: [Sensor], after: [Sensor]) {
  require is_listing_only(group, before), after.size == before.size
  require every at, sensor in before { after[at].id == sensor.id }
  claim is_listing_only(group, after)

  prove every entry in group.entries {
    if entry.item is :group(inner) { is_listing_only(inner, after) }
  } by {
    if entry.item is :group(inner) { still_listed(inner, before, after) }
  }
}
