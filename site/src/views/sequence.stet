// The unrolled cycle, with a row for each round of the outline's top rotation. Each column then
// shows one top entry's turns, and reading along the rows gives the order on the link.
import fields
import extra/data_table { column }
import ../playback
import ../rules/report { Report }
import ../selection
import ../workspace

data Round { number: Int }
Round is fields.Fields

pub view Sequence(report: Report) {
  live entries = workspace.current.outline.entries
  live width = max(@entries.size, 1)
  live rounds = List.filled_by(report.cycle / @width, at => Round { number: at + 1 })
  live digits = "{report.cycle}".size
  live columns = [column("number", "Round", sortable: false, width: 72)]
    + List.filled_by(@width, turn => {
      column("{turn}", "Turn {turn + 1}", sortable: false, has_data: false)
    })

  live table = data_table.table(@rounds, round => "{round.number}", @columns, is_paged: false)

  <data_table.Table
    table={@table}
    label="Sequence"
    cards={false}
    class="sequence pin-first"
    style.--digits={@digits}
  >
    view cell(round, field) {
      match field.to_int() {
        some(turn) => <SlotButton at={(round.number - 1) * @width + turn} report={report}/>
        none => "{round.number}"
      }
    }
  </data_table.Table>
}

view SlotButton(at: Int, report: Report) {
  slot = report.slots.get(at) else return
  sensor = report.sensor_in(slot)

  <button
    class="plain slot"
    class.toned={sensor is not none}
    class.picked={sensor is some(it) and selection.channel?.sensor.id == it.id}
    style.--hue={sensor?.hue}
    aria-current={at == playback.slot % report.cycle}
    on.click={
      playback.stop_at(at)
      if sensor is some(it) { selection.pick_sensor(it.id) }
    }
  >
    <small>"{at + 1} "</small>
    {sensor?.name else "Idle"}
  </button>
}
