// The form that adds a sensor, or changes or deletes one.
import editing { Draft }
import unicode
import widgets/dialog
import ../rules/channel_numbers { channel_fault, draft_sensor, has_unused_channel }
import ../rules/outline { GroupTag, Name, SensorId, max_name_length }
import ../rules/plan { Plan }
import ../rules/sensor { Hertz, Hue, Milliseconds, Sensor, channel_of_id, id_of_channel }
import ../rules/sensor_names { name_fault, on_one_line }
import ../selection
import ../workspace
import ./words

// What the form was opened for. A new sensor that's asked for in the outline is listed in `group`.
data Opening { sensor: Sensor, is_new: Bool, group: GroupTag? = none }

var opening: Opening? = none

pub fn add_sensor(group: GroupTag? = none) {
  @opening = draft_sensor(workspace.current).map(sensor => Opening { sensor, is_new: true, group })
}

pub fn edit_sensor(id: SensorId) {
  @opening = workspace.current.sensor(id).map(sensor => Opening { sensor, is_new: false })
}

fn close() { @opening = none }

pub view SensorDialog() {
  if @opening is some(opened) { <SensorForm key={opened.sensor.id} opened={opened}/> }
}

// Where Save would put the sensor. Another tab can change that while the form is open.
type Target = existing | new(SensorId) | nowhere(reason: Text)

fn target_of(opened: Opening, typed_channel: Str, plan: Plan) -> Target {
  // If another tab has deleted the sensor, it's saved as a new one.
  if not opened.is_new and plan.sensor(opened.sensor.id) is not none { return :existing }

  offered = draft_sensor(plan) else return :nowhere("The plan has no room for another sensor.")
  if typed_channel.is_blank() { return :new(offered.id) }
  id = id_of_channel(unicode.trim(typed_channel)) else return :nowhere(words.channel_rule)
  match channel_fault(plan, id) {
    some(fault) => :nowhere(words.channel_fault_text(channel_of_id(id), fault))
    none => :new(id)
  }
}

data Complaint { message: Text }

fn checked_id(target: Target, opened: Opening) -> SensorId fails Complaint {
  match target {
    :existing => opened.sensor.id
    :new(id) => id
    :nowhere(message) => fail Complaint { message }
  }
}

fn checked_name(name: Str, id: SensorId, plan: Plan) -> Name fails Complaint {
  if name_fault(name, id, plan.sensors) is some(fault) {
    fail Complaint { message: words.name_fault_text(fault) }
  }

  Name.of(name) else fail Complaint { message: "Use a shorter name." }
}

fn checked_rate(draft: Draft<Hertz>) -> Hertz fails Complaint {
  if draft.text().is_blank() {
    fail Complaint { message: "Say what rate it needs, even if that's 0." }
  }

  draft.value() else fail Complaint { message: words.rate_rule }
}

fn checked_gap(draft: Draft<Milliseconds>) -> Milliseconds fails Complaint {
  if draft.text().is_blank() { fail Complaint { message: "Say how long a gap it allows." } }
  draft.value() else fail Complaint { message: words.gap_rule }
}

view SensorForm(opened: Opening) {
  var name = if opened.is_new { "" } else { on_one_line(opened.sensor.name) }
  var hue: Hue = opened.sensor.hue
  var min_rate = Draft<Hertz>.of(opened.sensor.min_rate)
  var max_gap = Draft<Milliseconds>.of(opened.sensor.max_gap)
  var typed_channel: Text? = none
  var problem: Text? = none

  live target = target_of(opened, @typed_channel else "", workspace.current)
  live title = if opened.is_new { "New sensor" } else { "Edit sensor" }

  // The first fault that's found is the one that's shown.
  fn filled_in() -> Sensor fails Complaint {
    id = checked_id(@target, opened)
    Sensor {
      id,
      name: checked_name(@name.trim(), id, workspace.current),
      hue: @hue,
      min_rate: checked_rate(@min_rate),
      max_gap: checked_gap(@max_gap),
    }
  }

  fn save() {
    sensor = filled_in() catch complaint {
      @problem = complaint.message
      return
    }

    seen = if @target is :existing { some(opened.sensor) } else { none }
    if not workspace.save_sensor(sensor, seen, listed_in: opened.group) { return explain_refusal() }
    selection.pick_sensor(sensor.id)
    close()
  }

  fn delete() {
    if @target is :existing and not workspace.delete_sensor(opened.sensor) {
      return explain_refusal()
    }

    close()
  }

  // If it was only the rest of the plan that had changed, a second try will work.
  fn explain_refusal() {
    if @target is :existing and workspace.current.sensor(opened.sensor.id) != opened.sensor {
      @problem = "Another tab has changed this sensor. Cancel, and open it again."
    }
  }

  <dialog.Dialog aria-label={@title} on.close={close()}>
    <h2>{@title}</h2>
    <form on.submit={save()} on.input={@problem = none}>
      if @target is :existing {
        <p class="channel muted">"Channel {opened.sensor.channel()}"</p>
      }
      <label>"Name" <input autofocus maxlength={max_name_length} value={edit @name}/></label>
      if @target is not :existing {
        <ChannelField typed={edit @typed_channel} target={@target}/>
      }
      <div class="pair">
        <label>"Lowest rate, in Hz" <input inputmode="decimal" value={edit @min_rate}/></label>
        <label>"Longest gap, in ms" <input inputmode="decimal" value={edit @max_gap}/></label>
      </div>
      <label class="toned" style.--hue={@hue}>
        <span class="sensor-name">"Color"</span>
        <input type="range" min="0" max="359" value={edit @hue}/>
      </label>
      if @problem is some(message) { <p class="alert danger" role="alert">{message}</p> }
      <footer>
        if not opened.is_new {
          <button type="button" class="ghost danger" on.click={delete()}>"Delete sensor"</button>
        }
        <button type="button" on.click={close()}>"Cancel"</button>
        <button class="primary">"Save"</button>
      </footer>
    </form>
  </dialog.Dialog>
}

// Another tab may take the channel that was first offered, so the field follows until it's edited.
view ChannelField(edit typed: Text?, target: Target) {
  live offered = draft_sensor(workspace.current).map(draft => "{draft.channel()}") else ""

  <label>
    "Channel number"
    <input
      inputmode="numeric"
      placeholder={@offered}
      value={@typed else @offered}
      on.input={@typed = value}
    />
  </label>
  if target is :new(id) and not has_unused_channel(workspace.current) {
    <p class="alert warning" role="alert">{words.reuse_warning([channel_of_id(id)])}</p>
  }
}
