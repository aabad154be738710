// Shows what importing a list would do.
import ../rules/importing { Change, Preview }
import ../rules/plan { Plan }
import ../rules/report { Report, assess }
import ../rules/sensor { Sensor, written }
import ./verdict { Verdict }
import ./words

pub view ImportPreview(plan: Plan, preview: Preview, deletes_missing: Bool) {
  live before = assess(plan)
  live after = assess(preview.outcome)
  live reused = preview.added.filter(it => plan.used_ids.has(it.id)).map(it => it.channel())

  <p class="tally" role="status">
    "{preview.added.size} new, {preview.changed.size} changed,"
    " {preview.unchanged.size} unchanged, {preview.missing.size} missing"
  </p>
  if not @reused.is_empty() {
    <p class="alert warning" role="alert">{words.reuse_warning(@reused)}</p>
  }

  // What would be lost comes first, so that a long list can't push it out of view.
  if deletes_missing { <Missing sensors={preview.missing} are_deleted={true}/> }
  if not preview.added.is_empty() {
    <h3>"New"</h3>
    <ul class="added">
      for sensor in preview.added {
        <SensorLine sensor={sensor} needs={needs_text(sensor)}>
          <VerdictIn sensor={sensor} report={@after}/>
        </SensorLine>
      }
    </ul>
  }
  if not preview.changed.is_empty() {
    <h3>"Changed"</h3>
    <ul class="changed">
      for change in preview.changed key change.was.id {
        <SensorLine sensor={change.now} needs={change_text(change)}>
          <VerdictIn sensor={change.was} report={@before}/>
          if @before is not none { " → " }
          <VerdictIn sensor={change.now} report={@after}/>
        </SensorLine>
      }
    </ul>
  }
  if not deletes_missing { <Missing sensors={preview.missing} are_deleted={false}/> }
}

view Missing(sensors: [Sensor], are_deleted: Bool) {
  if sensors.is_empty() { return }

  <h3 class.danger={are_deleted}>
    "Missing from the list, and will "
    if are_deleted { "be deleted. Their turns go idle" } else { "stay" }
  </h3>
  <ul class="missing">
    for sensor in sensors {
      <li class="sensor-name toned" style.--hue={sensor.hue}>{sensor.name}</li>
    }
  </ul>
}

view SensorLine(sensor: Sensor, needs: Str, children: view()) {
  <li class="line">
    <span class="sensor-name toned" style.--hue={sensor.hue}>{sensor.name}</span>
    <span class="muted">" channel {sensor.channel()} "</span>
    <span>"{needs} "</span>
    <span class="verdicts">children()</span>
  </li>
}

// There's no report while the cycle is too long to unroll.
view VerdictIn(sensor: Sensor, report: Report?) {
  if report?.channel(sensor.id) is some(channel) { <Verdict channel={channel}/> }
}

fn needs_text(sensor: Sensor) -> Text {
  "rate {written(sensor.min_rate)} Hz, gap {written(sensor.max_gap)} ms"
}

// Leaves out a need that stays as it is.
fn change_text(change: Change) -> Text {
  Change { was, now } = change
  var changes = List<Text>()
  if was.min_rate != now.min_rate {
    changes.push("rate {written(was.min_rate)} → {written(now.min_rate)} Hz")
  }

  if was.max_gap != now.max_gap {
    changes.push("gap {written(was.max_gap)} → {written(now.max_gap)} ms")
  }

  changes.join(", ")
}
