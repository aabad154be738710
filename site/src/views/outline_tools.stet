// The buttons above the outline, which act on the row that's picked.
import icons { Icon }
import text_search
import extra/tree_view/movable
import extra/viewers/trees
import widgets/combobox
import widgets/dialog
import widgets/menus
import ../rules/channel_numbers { draft_sensor }
import ../rules/edits { Edit, Place }
import ../rules/outline {
  EntryId, GroupTag, Item, Listing, Name, group_of, max_name_length, top, unused_name,
}
import ../rules/sensor { Sensor }
import ../rules/sensor_names { as_drawn }
import ../selection
import ../workspace
import ./sensor_dialog { add_sensor }
import ./tool_button { ToolButton }

// The tree names its rows by their ids, as text.
pub fn make_move(move: movable.Move) {
  id = move.id.to_int() else return
  place = Place { parent: move.parent?.to_int() else top, before: move.before?.to_int() }
  workspace.edit_outline(:move(id, place))
  selection.pick_entry(id)
}

pub fn repeat_picked() {
  if selection.entry is some(picked) { add_and_pick(:repeat(picked.id)) }
}

pub fn remove_picked() {
  if selection.entry is some(picked) { workspace.edit_outline(:remove(picked.id)) }
  selection.pick_entry(none)
}

// New entries go in the group that's picked, or the one that holds the entry that's picked.
live destination: EntryId = match selection.entry {
  some(Listing { id, item: :group(_), .. }) => id
  some(listing) => listing.parent
  none => top
}

fn add(item: Item) {
  change = Edit.insert(item, Place { parent: @destination })
  if item is :group(_) { add_and_pick(change) } else { workspace.edit_outline(change) }
}

fn add_and_pick(change: Edit) {
  id = workspace.current.outline.next_id()
  if workspace.edit_outline(change) { selection.pick_entry(id) }
}

pub view OutlineTools(content: trees.Tree) {
  <div class="tools" role="group" aria-label="Change the outline">
    <AddMenu/>
    <StepButton content={content} step={:up} label="Move earlier" icon={icons.arrow_up}/>
    <StepButton content={content} step={:down} label="Move later" icon={icons.arrow_down}/>
    <StepButton
      content={content}
      step={:outward}
      label="Promote out of its group"
      icon={icons.arrow_left_to_line}
    />
    <StepButton
      content={content}
      step={:inward}
      label="Demote into the group above"
      icon={icons.arrow_right_to_line}
    />
    <ToolButton
      label="List again"
      icon={icons.copy_plus}
      disabled={selection.entry is none}
      on.click={repeat_picked()}
    />
    <ToolButton
      label="Remove"
      icon={icons.x}
      disabled={selection.entry is none}
      on.click={remove_picked()}
    />
    <MoreMenu/>
  </div>
}

view StepButton(content: trees.Tree, step: movable.Step, label: Str, icon: icons.Drawing) {
  live move = if selection.entry is some(picked) {
    movable.move_by(content, "{picked.id}", step)
  } else {
    none
  }

  <ToolButton
    label={label}
    icon={icon}
    disabled={@move is none}
    on.click={if @move is some(move) { make_move(move) }}
  />
}

view AddMenu() {
  <menus.Popover class="small" popup_label="Add to the outline" popup_class="add-menu">
    view label() { <Icon name={icons.plus}/> "Add" }
    <AddChoices/>
  </menus.Popover>
}

type Addition = group | idle | new_sensor | sensor(Sensor)

fn Addition.label(self) -> Str {
  match self {
    :group => "A group"
    :idle => "An idle slot"
    :new_sensor => "A new sensor…"
    :sensor(sensor) => sensor.name
  }
}

view AddChoices() {
  var sought = ""

  live parent = workspace.current.outline.tag(@destination) else panic("the destination is a group")
  live has_room = draft_sensor(workspace.current) is not none
  live others =
    [Addition.group, :idle, :new_sensor].filter(it => it is not :new_sensor or @has_room)
  live sensors = workspace.current.sensors.map(sensor => Addition.sensor(sensor))

  // Enter picks the first, so a sensor that was typed for comes before "A group".
  live choices = if @sought.is_blank() {
    @others + @sensors
  } else {
    (@sensors + @others).filter(it => text_search.contains(it.label(), @sought.trim()))
  }

  fn pick(choice: Addition) {
    menus.close_popover()
    match choice {
      :group => add(:group(group_of(unused_name("Group", workspace.listings), [])))
      :idle => add(:idle)
      :new_sensor => add_sensor(group: @parent)
      :sensor(sensor) => add(:sensor(sensor.id))
    }
  }

  <p class="menu-title">"To the end of {@parent.name}"</p>
  <combobox.Combobox
    autofocus
    aria-label="Find what to add"
    placeholder="Type part of a name"
    mode={:always_open}
    popup_label="What to add"
    text={@sought}
    options={@choices}
    on.input={@sought = value}
    on.pick={pick(value)}
  >
    view row(choice) {
      if choice is :sensor(sensor) {
        <span class="sensor-name toned" style.--hue={sensor.hue}>{sensor.name}</span>
      } else {
        {choice.label()}
      }
    }
  </combobox.Combobox>
}

view MoreMenu() {
  var renaming: GroupTag? = none

  <menus.Menu class="ghost icon small" aria-label="More changes" disabled={selection.entry is none}>
    view label() { <Icon name={icons.ellipsis}/> }
    if selection.entry is some(picked) {
      <menus.MenuItem
        on.click={add_and_pick(:nest(picked.id, unused_name("Group", workspace.listings)))}
      >
        "Put in a new group"
      </menus.MenuItem>
      if picked.item is not :idle {
        <menus.MenuItem on.click={workspace.edit_outline(:replace(picked.id, :idle))}>
          "Replace with an idle slot"
        </menus.MenuItem>
      }
      if workspace.current.outline.tag(picked.id) is some(group) {
        <menus.MenuItem on.click={workspace.edit_outline(:dissolve(picked.id))}>
          "Ungroup"
        </menus.MenuItem>
        <menus.MenuItem on.click={@renaming = group}>"Rename…"</menus.MenuItem>
      }
    }
  </menus.Menu>
  if @renaming is some(group) {
    <RenameDialog group={group} on.close={@renaming = none}/>
  }
}

view RenameDialog(group: GroupTag, on.close) {
  var typed: Text = group.name

  fn rename() {
    workspace.edit_group(group, :rename(group.id, Name.of(@typed.trim()) else return))
    on.close()
  }

  <dialog.Dialog aria-label="Rename group" on.close={on.close()}>
    <form on.submit={rename()}>
      <label>"Group name" <input autofocus maxlength={max_name_length} value={edit @typed}/></label>
      <footer>
        <button type="button" on.click={on.close()}>"Cancel"</button>
        <button class="primary" disabled={as_drawn(@typed).is_blank()}>"Rename"</button>
      </footer>
    </form>
  </dialog.Dialog>
}
