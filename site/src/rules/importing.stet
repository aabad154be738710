// Works out what importing a list would do to a plan.
import unicode
import ./list_reader { Row }
import ./matching { Faulty, listed_sensors }
import ./plan { Plan, is_among, max_sensors }
import ./sensor { Sensor }

pub data Change { was: Sensor, now: Sensor }

// Agreeing gives `outcome`, and the other fields are what the person is shown first.
pub data Preview {
  added: List<Sensor>,
  changed: List<Change>,
  unchanged: List<Sensor>,
  missing: List<Sensor>,
  outcome: Plan,
}

// `count` is how many sensors the plan would have.
pub data TooMany { count: Size }

pub fn previewed(plan: Plan, rows: [Row], deletes_missing: Bool) -> Preview fails TooMany | Faulty {
  count = sensors_after(plan, rows, deletes_missing)
  if count > max_sensors { fail TooMany { count } }
  compared(plan, listed_sensors(plan, rows), deletes_missing)
}

fn sensors_after(plan: Plan, rows: [Row], deletes_missing: Bool) -> Size {
  var names = Set.of(rows.filter(row => row.name != "").map(row => unicode.name_key(row.name)))
  if not deletes_missing {
    names.extend(plan.sensors.map(sensor => unicode.name_key(sensor.name)))
  }

  names.size
}

fn compared(plan: Plan, listed: [Sensor], deletes_missing: Bool) -> Preview {
  added = listed.filter(now => not is_among(now.id, plan.sensors)).sorted_by(now => now.id)
  unchanged = plan.sensors.filter(was => is_among(was.id, listed) and updated(was, listed) == was)
  missing = plan.sensors.filter(was => not is_among(was.id, listed))
  changed = plan.sensors
    .filter(was => updated(was, listed) != was)
    .map(was => Change { was, now: updated(was, listed) })

  kept = if deletes_missing { plan.without_sensors(missing) } else { plan }
  outcome = Plan {
    ..kept,
    sensors: kept.sensors.map(was => updated(was, listed)) + added,
    used_ids: kept.used_ids.union(Set.of(added.map(now => now.id))),
  }

  Preview { added, changed, unchanged, missing, outcome }
}

fn updated(was: Sensor, listed: [Sensor]) -> Sensor {
  listed.first_where(now => now.id == was.id) else was
}
