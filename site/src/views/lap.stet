// One cycle, or the table, drawn as a lap of a circuit, so that a gap across the wrap is just one
// more stretch.
import icons { Icon }
import ../playback
import ../rules/describe
import ../rules/report { Channel, Report }
import ../rules/rotation { Slot }
import ../rules/sensor { written }
import ../selection
import ../workspace
import ./circuit
import ./words

const whole_lap = circuit.stretch(0.0, 1.0) + "Z"

pub view Lap(report: Report) {
  live length = report.slots.size
  live title = words.measured_title(report)

  <section class="panel lap" aria-label={@title}>
    <header>
      <hgroup>
        <h2>"{@title}, as a lap"</h2>
        <p class="cycle">
          "{@length.with_noun("slot", "slots")} in {words.time_text(@length, report.link)}, and then it repeats"
        </p>
      </hgroup>
      if not report.channels.is_empty() {
        <p class="score" class.clear={workspace.is_all_well} role="status">
          "{report.passing()} of {report.channels.size} pass"
        </p>
      }
      <SizeNote report={report}/>
    </header>
    <svg
      viewBox="-4 0 648 306"
      role="group"
      aria-label="The {words.measured_noun(report)}'s slots, in order round a circuit"
    >
      if selection.channel is some(channel) { <Silence channel={channel} report={report}/> }
      <path class="asphalt" d={whole_lap}/>
      <Slots report={report}/>
      <StartLine/>
      <Car/>
      <Infield report={report}/>
    </svg>
    <Transport report={report}/>
  </section>
}

// With a table size, this says what the score and the other figures go by.
view SizeNote(report: Report) {
  match report.sizing {
    :blank => {}
    :fits(size) => <p class="size-note" role="status">
      "Measuring the table of {size.with_noun("slot", "slots")}. One cycle takes"
      " {report.cycle.with_commas()}."
    </p>
    :too_small(size) => <p class="size-note unfit" role="status">
      "One cycle's {report.cycle.with_commas()} slots don't fit in the table size of"
      " {size.with_commas()}, so these figures are one cycle's."
    </p>
  }
}

// Traces every slot that holds `wanted`, with a little space at each end.
fn trace_slots(slots: [Slot], wanted: Slot) -> Text {
  var path = ""
  for at, slot in slots {
    if slot != wanted { continue }
    path.add(
      circuit.stretch((F64(at) + 0.05) / F64(slots.size), (F64(at) + 0.95) / F64(slots.size))
    )
  }

  path
}

// Clicking a slot is a shortcut for the sensor's button in the table.
view Slots(report: Report) {
  <path class="slots idle" d={trace_slots(report.slots, :idle)}/>
  for Channel { sensor, .. } in report.channels key sensor.id {
    <path
      class="slots toned"
      class.picked={selection.channel?.sensor.id == sensor.id}
      style.--hue={sensor.hue}
      role="presentation"
      d={trace_slots(report.slots, :sensor(sensor.id))}
      on.click={selection.pick_sensor(sensor.id)}
    >
      <title>{sensor.name}</title>
    </path>
  }
}

// Lines the track from one reading to the next, and turns red where the next one is overdue.
view Silence(channel: Channel, report: Report) {
  gap = channel.gap else return
  lap = F64(report.slots.size)
  start = F64(gap.start) + 0.5
  end = start + F64(gap.length)
  due = start + F64(channel.sensor.max_gap.units * report.link) / 10_000.0

  <path class="silence" d={circuit.stretch(start / lap, min(end, due) / lap)}/>
  if not channel.is_gap_met {
    <path class="silence overdue" d={circuit.stretch(due / lap, end / lap)}/>
  }
}

view StartLine() {
  <g class="start" transform={circuit.placed_at(0.0)}>
    <path d="M0 -20v40" stroke="#000" stroke-width="8"/>
    <path d="M-2 -20v40M2 20v-40" stroke="#fff" stroke-width="4" stroke-dasharray="4"/>
  </g>
}

view Car() {
  <g class="car" transform="{circuit.placed_at(playback.laps)} scale(1.25)">
    <path fill="#000" d="M-12 -9h7v18h-7zM5 -8h6v16H5z"/>
    <path
      fill="#ffd60a"
      stroke="#000"
      d="M-16 -6h4v4l6 -3h5l5 3l9 1v-6h3v14h-3v-6l-9 1l-5 3h-5l-6 -3v4h-4z"
    />
    <ellipse cx="-2" rx="3" ry="1.8"/>
  </g>
}

view Infield(report: Report) {
  <g class="infield" transform="translate(314 0)">
    if selection.channel is some(channel) {
      <text class="who toned" y="88" style.--hue={channel.sensor.hue}>{channel.sensor.name}</text>
      <text class="figure" class.missed={not channel.is_gap_met} y="140">
        {words.gap_text(channel, report.link)}
      </text>
      <text y="166">"longest silence, where {written(channel.sensor.max_gap)} ms is allowed"</text>
      <text class="where" y="187">{words.gap_place(channel, report)}</text>
    } else {
      <text y="145">"Radio silence. Add a sensor to begin."</text>
    }
  </g>
}

view Transport(report: Report) {
  live number: Int = playback.slot + 1
  live names = describe.route_names(workspace.current, playback.slot)

  <footer>
    <button class="small" on.click={playback.toggle()}>
      <Icon name={if playback.is_playing { icons.pause } else { icons.play }}/>
      if playback.is_playing { "Pause" } else { "Play" }
    </button>
    <input
      type="range"
      aria-label="Slot"
      min="1"
      max={report.slots.size}
      value={@number}
      on.input={playback.stop_at(value - 1)}
    />
    <p class="on-air">
      <b>"Slot {@number}: "</b>
      {@names.join(" › ")}
    </p>
  </footer>
}
