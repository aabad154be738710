// One sensor's readings across a cycle or the table, with its silences between them.
import ../playback
import ../rules/gaps { Gap }
import ../rules/report { Channel, Report }

// One unit of the drawing is one slot.
pub view Lane(channel: Channel, report: Report) {
  live length = report.slots.size
  live silences = gaps.all_gaps(report.slots, channel.sensor.id)
  live allowed = channel.sensor.gap_allowed(report.link)

  <svg
    class="lane"
    data-lane={channel.sensor.id}
    viewBox="0 0 {@length} 10"
    preserveAspectRatio="none"
    aria-hidden="true"
  >
    <path class="late" d={spans(@silences.filter(gap => gap.length > @allowed), @length, 5)}/>
    if channel.gap is some(longest) {
      <path class="longest" class.missed={not channel.is_gap_met} d={spans([longest], @length, 5)}/>
    }
    <path class="readings" d={@silences.map(gap => "M{gap.start}.15 1h.7v8h-.7z").join("")}/>
    <path class="playhead" d="M{playback.slot}.5 0v10"/>
  </svg>
}

// Draws each gap from the middle of one reading to the middle of the next. One that wraps runs off
// the right edge and comes back on the left.
fn spans(silences: [Gap], length: Size, y: Int) -> Text {
  var path = ""
  for gap in silences {
    end = gap.start + gap.length
    path.add("M{gap.start}.5 {y}H")
    path.add(if gap.wraps(length) { "{length}M0 {y}H{end - length}.5" } else { "{end}.5" })
  }

  path
}
