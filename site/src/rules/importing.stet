// Works out what importing a list would do to a plan.
import ./channel_numbers { has_unused_channel }
import ./list_reader { Row }
import ./matching { Faulty, MatchedRow, is_as_listed, listed_sensors, match_rows }
import ./outline { SensorId }
import ./plan { Plan, have_distinct_ids, is_among, max_sensors }
import ./rotation { sender }
import ./sensor { Sensor }
import ./sensor_edits { is_silenced, keeps_its_turns, without_sensors }

pub data Change { was: Sensor, now: Sensor }

// Agreeing gives `outcome`, and the other fields are what the person is shown first.
pub data Preview {
  added: List<Sensor>,
  changed: List<Change>,
  unchanged: List<Sensor>,
  missing: List<Sensor>,
  outcome: Plan,
}

// `count` is how many sensors the plan would have.
pub data TooMany { count: Size }

pub fn previewed(plan: Plan, rows: [Row], deletes_missing: Bool) -> Preview fails TooMany | Faulty {
  claim if succeeds { is_all_shown(result, plan, deletes_missing) }

  // Each row's sensor is in the plan afterwards, as the row has it.
  claim if succeeds {
    every matched in match_rows(plan, rows) {
      any now in result.outcome.sensors { is_as_listed(now, matched, plan) }
    }
  }

  // While a channel is unused, no new sensor gets one that has been used.
  claim if succeeds and has_unused_channel(result.outcome) {
    every now in result.added { not plan.used_ids.has(now.id) }
  }

  matches = match_rows(plan, rows)
  count = sensors_after(plan, matches, deletes_missing)
  if count > max_sensors { fail TooMany { count } }
  listed = listed_sensors(plan, matches)
  preview = compared(plan, listed, deletes_missing)
  prove every id in 0..255 {
    if plan.used_ids.has(id) or is_among(id, listed) { preview.outcome.used_ids.has(id) }
  }

  preview
}

// The outcome differs from the plan in just the ways that the preview lists.
spec fn is_all_shown(preview: Preview, plan: Plan, deletes_missing: Bool) -> Bool {
  Preview { added, changed, unchanged, missing, outcome } = preview
  outcome.link == plan.link
    and outcome.table_size == plan.table_size
    and (if deletes_missing {
      is_silenced(outcome.outline, plan.outline, missing)
    } else {
      outcome.outline == plan.outline
    })
    and (every id in 0..255 {
      outcome.used_ids.has(id) == (plan.used_ids.has(id) or is_among(id, added))
    })
    and (every now in added {
      outcome.sensors.has(now) and not is_among(now.id, plan.sensors)
    })
    and (every it in changed {
      plan.sensors.has(it.was)
        and outcome.sensors.has(it.now)
        and it.now != it.was
        and has_same_identity(it.now, it.was)
    })
    and (every was in unchanged { plan.sensors.has(was) and outcome.sensors.has(was) })
    and (every was in missing {
      plan.sensors.has(was)
        and if deletes_missing {
          not is_among(was.id, outcome.sensors)
        } else {
          outcome.sensors.has(was)
        }
    })
    and (every was in plan.sensors {
      unchanged.has(was) or missing.has(was) or any it in changed { it.was == was }
    })
    and every now in outcome.sensors { is_among(now.id, plan.sensors) or added.has(now) }
}

spec fn has_same_identity(now: Sensor, was: Sensor) -> Bool {
  now.id == was.id and now.name == was.name and now.hue == was.hue
}

fn sensors_after(plan: Plan, matches: [MatchedRow], deletes_missing: Bool) -> Size {
  var kept = Set<SensorId>(), added = Set<Text>()
  if not deletes_missing { kept.extend(plan.sensors.map(sensor => sensor.id)) }
  for matched in matches {
    match matched.meaning {
      :known(own) => kept.add(own.id)
      :new(name, key) => if name != "" { added.add(key) }
    }
  }

  kept.size + added.size
}

fn compared(plan: Plan, listed: [Sensor], deletes_missing: Bool) -> Preview {
  require have_distinct_ids(listed)
  proved require every now in listed {
    every was in plan.sensors {
      if now.id == was.id { has_same_identity(now, was) }
    }
  }

  claim is_all_shown(result, plan, deletes_missing)
  claim every now in listed { result.outcome.sensors.has(now) }
  claim every now in result.added { listed.has(now) }

  added = listed.filter(now => not is_among(now.id, plan.sensors)).sorted_by(now => now.id)
  unchanged = plan.sensors.filter(was => is_among(was.id, listed) and updated(was, listed) == was)
  missing = plan.sensors.filter(was => not is_among(was.id, listed))
  changed = plan.sensors
    .filter(was => updated(was, listed) != was)
    .map(was => Change { was, now: updated(was, listed) })

  kept = if deletes_missing { without_sensors(plan, missing) } else { plan }
  outcome = Plan {
    ..kept,
    sensors: kept.sensors.map(was => updated(was, listed)) + added,
    used_ids: kept.used_ids.union(Set.of(added.map(now => now.id))),
  }

  Preview { added, changed, unchanged, missing, outcome }
}

fn updated(was: Sensor, listed: [Sensor]) -> Sensor {
  listed.first_where(now => now.id == was.id) else was
}

// The harm is a car that sends a sensor less often, or a receiver that reads it under another name.
// This is about the rotating groups themselves, at any turn, even if the cycle is too long to
// unroll.
pub proof fn a_sensor_that_stays_keeps_its_channel_and_slots(
  plan: Plan,
  rows: [Row],
  deletes_missing: Bool,
  was: Sensor,
  turn: Size,
) {
  require plan.sensors.has(was)
  claim if previewed(plan, rows, deletes_missing) returns preview
      and not (deletes_missing and preview.missing.has(was)) {
    (any now in preview.outcome.sensors { now.name == was.name and now.channel() == was.channel() })
      and sender(preview.outcome.outline, turn).holds(was.id)
        == sender(plan.outline, turn).holds(was.id)
  }

  if previewed(plan, rows, deletes_missing) returns preview and deletes_missing {
    keeps_its_turns(preview.outcome.outline, plan.outline, preview.missing, turn)
  }
}
