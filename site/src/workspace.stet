// The plan that's open, its history, and what follows from it.
import storage
import extra/undo
import widgets/toasts
import ./rules/channel_numbers { can_add }
import ./rules/edits { Edit, Place }
import ./rules/examples
import ./rules/outline { Group, GroupTag, max_entries, max_levels }
import ./rules/plan { Plan, TableSize }
import ./rules/plan_file
import ./rules/report
import ./rules/sensor { LinkRate, Sensor }
import ./rules/sensor_edits { with_sensor, without_sensor }

const storage_key = "telemetry-plan"

live saved = storage.slot(
  storage_key,
  examples.race_day(),
  from_text: plan_file.from_text,
  to_text: plan_file.to_text,
  on.outside_change: note_outside_change(),
)

var history = undo.History<Plan>.new(max_steps: 200)
var outside_changes = 0

// Undo mustn't erase what another tab has done, so a change from outside ends the history.
fn note_outside_change() {
  @history.clear()
  @outside_changes += 1
}

pub live current = @saved.value
pub live is_unreadable = @saved.is_unreadable

pub live listings = @current.outline.listings()

// These go by the table, if there's a size that fits. They're none while the cycle is too long to
// unroll.
pub live findings = report.assess(@current)

pub live is_all_well = @findings is some(found) and found.passing() == found.channels.size

pub live can_undo = @history.can_undo()
pub live can_redo = @history.can_redo()

// What's saved in this browser, even if it can't be read as a plan.
pub fn saved_text() -> Text? { Storage.get(:local, storage_key) }

// This changes whenever another tab changes what's saved, even to text that can't be read.
pub data Stamp { outside_changes: Int, is_unreadable: Bool }
pub live stamp = Stamp { outside_changes: @outside_changes, is_unreadable: @is_unreadable }

// Looks for a save that this tab has missed too. If it returns false, it has said why.
pub fn check_stamp(seen: Stamp) -> Bool {
  @saved.read_again()
  if @stamp != seen { explain_out_of_date() }
  @stamp == seen
}

fn explain_out_of_date() {
  toasts.show("Another tab has changed the plan, so that wasn't done.", kind: :warning)
}

type OutOfDate {}

// A tab that was frozen may have missed another's save. It then shows that plan, and returns false.
fn save(next: Plan) -> Bool {
  shown = copy @current
  @saved.change(newest => {
    if newest != shown { fail OutOfDate {} }
    newest = copy next
  }) catch OutOfDate(_) {
    explain_out_of_date()
    return false
  }

  true
}

// Every change comes through here, and is one step for Undo.
pub fn adopt(next: Plan) -> ignorable Bool {
  before = copy @current
  if next == before { return true }
  if not save(next) { return false }
  @history.record(before)
  true
}

// This is for a change that was worked out from `seen`, and shown for the person to agree to.
pub fn adopt_over(seen: Plan, stamp: Stamp, next: Plan) -> Bool {
  if not check_stamp(stamp) { return false }
  if @current == seen { return adopt(next) }

  // A file that was slow to open has replaced it.
  toasts.show("The plan has changed, so that wasn't done.", kind: :warning)
  false
}

pub fn undo_change() {
  var plan = copy @current
  if @history.undo(edit plan) { _ = save(plan) }
}

pub fn redo_change() {
  var plan = copy @current
  if @history.redo(edit plan) { _ = save(plan) }
}

// The page only offers edits that make sense, so one that's refused has met a limit.
fn outline_after(change: Edit) -> Group? {
  changed = edits.edited(@current.outline, change)
  if changed is none {
    toasts.show(
      "An outline can have {max_entries} entries, in {max_levels} levels.",
      kind: :warning,
    )
  }

  changed
}

pub fn edit_outline(change: Edit) -> ignorable Bool {
  outline = outline_after(change) else return false
  adopt(Plan { ..@current, outline })
}

// This is for a form, which may have been open while another tab changed the outline.
fn check_group(seen: GroupTag) -> Bool {
  if @current.outline.tag(seen.id) == seen { return true }
  toasts.show("Another tab has changed {seen.name}, so it was left alone.", kind: :warning)
  false
}

pub fn edit_group(seen: GroupTag, change: Edit) {
  if check_group(seen) { edit_outline(change) }
}

pub fn set_link(link: LinkRate) { adopt(Plan { ..@current, link }) }

pub fn set_table_size(table_size: TableSize?) { adopt(Plan { ..@current, table_size }) }

// These two do nothing, and return false, if another tab's change is in the way.
pub fn save_sensor(sensor: Sensor, seen: Sensor?, listed_in: GroupTag? = none) -> ignorable Bool {
  plan = copy @current
  if plan.sensor(sensor.id) != seen { return false }
  if seen is none and not can_add(plan, sensor.id) { return false }
  var next = with_sensor(plan, sensor, seen: seen)

  // If it can't be listed, it's saved all the same.
  if listed_in is some(group)
      and check_group(group)
      and outline_after(:insert(:sensor(sensor.id), Place { parent: group.id })) is some(outline) {
    next = Plan { ..next, outline }
  }

  adopt(next)
}

pub fn delete_sensor(seen: Sensor) -> Bool {
  plan = copy @current
  if plan.sensor(seen.id) != seen { return false }
  if not adopt(without_sensor(plan, seen)) { return false }
  toasts.show("{seen.name} is deleted, and any turns that it had are idle.")
  true
}
