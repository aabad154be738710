// The form that adds a sensor, or changes or deletes one.
import editing { Draft }
import unicode
import widgets/dialog
import ../rules/channel_numbers { can_add, channel_fault, draft_sensor, has_unused_channel }
import ../rules/outline { GroupTag, Name, SensorId, max_name_length }
import ../rules/sensor { Hertz, Hue, Milliseconds, Sensor, id_of_channel }
import ../rules/sensor_names { name_fault, on_one_line }
import ../selection
import ../workspace
import ./words

var editing: Sensor? = none

// The group in which to list a new sensor, if it was asked for in the outline.
var first_group: GroupTag? = none

pub fn add_sensor(group: GroupTag? = none) {
  (@editing, @first_group) = (draft_sensor(workspace.current), group)
}

pub fn edit_sensor(id: SensorId) {
  (@editing, @first_group) = (workspace.current.sensor(id), none)
}

pub view SensorDialog() {
  if @editing is some(sensor) { <SensorForm key={sensor.id} sensor={sensor}/> }
}

view SensorForm(sensor: Sensor) {
  var is_new = workspace.current.sensor(sensor.id) is none
  var name = if @is_new { "" } else { on_one_line(sensor.name) }
  var hue: Hue = sensor.hue
  var min_rate = Draft<Hertz>.of(sensor.min_rate)
  var max_gap = Draft<Milliseconds>.of(sensor.max_gap)
  var typed_channel: Text? = none
  var problem: Text? = none

  live is_gone = workspace.current.sensor(sensor.id) is none

  // If another tab has deleted the sensor, it's saved as a new one.
  live seen = if @is_new or @is_gone { none } else { some(sensor) }

  // Another tab may take the channel that was first offered, so the field follows until it's
  // edited.
  live offered = draft_sensor(workspace.current)
  live offered_text = @offered.map(draft => "{draft.channel()}") else ""

  // This stands for the channel that Save will give.
  live target_id: SensorId? = if @seen is not none {
    sensor.id
  } else if @typed_channel is some(typed) and not typed.is_blank() {
    id_of_channel(unicode.trim(typed))
  } else {
    @offered?.id
  }

  live title = if @is_new { "New sensor" } else { "Edit sensor" }

  fn save() {
    if @seen is none and @offered is none {
      return complain("The plan has no room for another sensor.")
    }

    id = @target_id else return complain(words.channel_rule)
    if @seen is none and channel_fault(workspace.current, id) is some(fault) {
      return complain(words.channel_fault_text(id + 1, fault))
    }

    trimmed = Text(@name.trim())
    if name_fault(trimmed, id, workspace.current.sensors) is some(fault) {
      return complain(words.name_fault_text(fault))
    }

    valid_name = Name.of(trimmed) else return complain("Use a shorter name.")
    if @min_rate.text().is_blank() { return complain("Say what rate it needs, even if that's 0.") }
    rate = @min_rate.value() else return complain(words.rate_rule)
    if @max_gap.text().is_blank() { return complain("Say how long a gap it allows.") }
    gap = @max_gap.value() else return complain(words.gap_rule)

    filled = Sensor { id, name: valid_name, hue: @hue, min_rate: rate, max_gap: gap }
    if not workspace.save_sensor(filled, @seen, listed_in: @first_group) {
      return explain_refusal()
    }

    selection.pick_sensor(id)
    @editing = none
  }

  fn complain(message: Str) { @problem = message }

  // If it was only the rest of the plan that had changed, a second try will work.
  fn explain_refusal() {
    if not @is_new and not @is_gone and workspace.current.sensor(sensor.id) != sensor {
      complain("Another tab has changed this sensor. Cancel, and open it again.")
    }
  }

  fn delete() {
    if not @is_gone and not workspace.delete_sensor(sensor) { return explain_refusal() }
    @editing = none
  }

  <dialog.Dialog aria-label={@title} on.close={@editing = none}>
    <h2>{@title}</h2>
    <form on.submit={save()} on.input={@problem = none}>
      if @seen is not none { <p class="channel muted">"Channel {sensor.channel()}"</p> }
      <label>"Name" <input autofocus maxlength={max_name_length} value={edit @name}/></label>
      if @seen is none {
        <label>
          "Channel number"
          <input
            inputmode="numeric"
            placeholder={@offered_text}
            value={@typed_channel else @offered_text}
            on.input={@typed_channel = value}
          />
        </label>
        if not has_unused_channel(workspace.current)
            and @target_id is some(id)
            and can_add(workspace.current, id) {
          <p class="alert warning" role="alert">{words.reuse_warning([id + 1])}</p>
        }
      }
      <div class="pair">
        <label>"Lowest rate, in Hz" <input inputmode="decimal" value={edit @min_rate}/></label>
        <label>"Longest gap, in ms" <input inputmode="decimal" value={edit @max_gap}/></label>
      </div>
      <label class="toned" style.--hue={@hue}>
        <span class="sensor-name">"Color"</span>
        <input type="range" min="0" max="359" value={edit @hue}/>
      </label>
      if @problem is some(message) { <p class="alert danger" role="alert">{message}</p> }
      <footer>
        if not @is_new {
          <button type="button" class="ghost danger" on.click={delete()}>"Delete sensor"</button>
        }
        <button type="button" on.click={@editing = none}>"Cancel"</button>
        <button class="primary">"Save"</button>
      </footer>
    </form>
  </dialog.Dialog>
}
