// Starts from an example, and saves or opens a plan as a file.
import browser
import icons { Icon }
import uploads
import widgets/dialog
import widgets/menus
import widgets/toasts
import ../playback
import ../rules/examples
import ../rules/plan { Plan }
import ../rules/plan_file
import ../selection
import ../workspace { Stamp }
import ./tool_button { ToolButton }

// The largest plan is about a tenth of this.
const max_file_size = 1_000_000

// A plan that's to take the open one's place, and how things stood when it was chosen.
data Replacement { plan: Plan, stamp: Stamp }

var question: Replacement? = none

live is_own_work = not examples.is_example(workspace.current)

// The example stands in for a saved plan that can't be read, which is someone's work too.
fn start_from(plan: Plan) {
  chosen = Replacement { plan, stamp: workspace.stamp }
  if plan != workspace.current and (@is_own_work or workspace.is_unreadable) {
    @question = chosen
  } else {
    replace_plan(chosen)
  }
}

fn replace_plan(chosen: Replacement, saves_first: Bool = false) {
  @question = none
  if not workspace.check_stamp(chosen.stamp) { return }
  if saves_first and workspace.is_unreadable { save_unreadable() }
  if saves_first and @is_own_work { save_file() }

  can_undo = chosen.plan != workspace.current and not workspace.is_unreadable
  if not workspace.adopt(chosen.plan) { return }
  if can_undo { toasts.show("Undo brings back the plan that was open.") }
  selection.clear()
  playback.stop_at(0)
}

action open_file(file: File) {
  queue if running

  text = if Files.size(file) <= max_file_size { await Files.read_text(file) } else { none }
  match plan_file.from_text(text else "") {
    some(plan) => start_from(plan)
    none => toasts.show("That file isn't a plan that was saved from this page.", kind: :error)
  }
}

fn save_file() {
  Files.download(File([plan_file.to_text(workspace.current)], "telemetry-plan.json"))
}

fn save_unreadable() {
  text = workspace.saved_text() else return
  Files.download(File([text], "unread-telemetry-plan.json"))
}

pub view PlanMenu() {
  <uploads.FileButton
    class="ghost icon small"
    aria-label="Open a plan"
    data-tip="Open a plan"
    accept=".json"
    multiple={false}
    on.files={for file in value { open_file(file) }}
  >
    <Icon name={icons.folder_open}/>
  </uploads.FileButton>
  <ToolButton label="Save the plan as a file" icon={icons.save} on.click={save_file()}/>
  <menus.Menu>
    view label() { "Start from" <Icon name={icons.chevron_down}/> }
    <menus.MenuItem on.click={start_from(examples.race_day())}>
      "Race day, with three faults"
    </menus.MenuItem>
    <menus.MenuItem on.click={start_from(examples.flat_list())}>"One flat list"</menus.MenuItem>
    <menus.MenuItem on.click={start_from(examples.blank())}>"A blank plan"</menus.MenuItem>
  </menus.Menu>
}

pub view ReplaceDialog() {
  if @question is some(chosen) {
    <dialog.AlertDialog class="replace" aria-label="Replace your plan?" on.close={@question = none}>
      <h2>"Replace your plan?"</h2>
      <p>
        if workspace.is_unreadable {
          "The plan saved in this browser couldn't be read, so Undo won't bring it back."
        } else {
          "Undo can bring it back, but only until the page is reloaded or another tab makes a change."
        }
      </p>
      <footer>
        <button autofocus on.click={@question = none}>"Cancel"</button>
        <button on.click={replace_plan(chosen)}>"Replace without saving"</button>
        <button class="primary" on.click={replace_plan(chosen, saves_first: true)}>
          "Save as a file, then replace"
        </button>
      </footer>
    </dialog.AlertDialog>
  }
}

// A later version of the page may have saved it, or it may be easy to mend by hand.
pub view UnreadablePlan() {
  <div class="alert warning" role="alert">
    <p>
      "This is the example, since the plan saved in this browser couldn't be read."
      " Your first change will replace it. "
      <button class="small" on.click={save_unreadable()}>"Save it as a file"</button>
    </p>
  </div>
}
