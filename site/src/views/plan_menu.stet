// Starts from an example, and saves or opens a plan as a file.
import browser
import icons { Icon }
import uploads
import widgets/menus
import widgets/toasts
import ../playback
import ../rules/examples
import ../rules/plan { Plan }
import ../rules/plan_file
import ../selection
import ../workspace
import ./tool_button { ToolButton }

// The largest plan is about a twentieth of this.
const max_file_size = 1_000_000

fn start_from(plan: Plan) {
  is_change = plan != workspace.current
  if not workspace.adopt(plan) { return }
  if is_change { toasts.show("Undo brings back the plan that was open.") }
  selection.clear()
  playback.stop_at(0)
}

action open_file(file: File) {
  queue if running

  text = if Files.size(file) <= max_file_size { await Files.read_text(file) } else { none }
  match plan_file.from_text(text else "") {
    some(plan) => start_from(plan)
    none => toasts.show("That file isn't a plan that was saved from this page.", kind: :error)
  }
}

fn save_file() {
  Files.download(File([plan_file.to_text(workspace.current)], "telemetry-plan.json"))
}

pub view PlanMenu() {
  <uploads.FileButton
    class="ghost icon small"
    aria-label="Open a plan"
    data-tip="Open a plan"
    accept=".json"
    multiple={false}
    on.files={for file in value { open_file(file) }}
  >
    <Icon name={icons.folder_open}/>
  </uploads.FileButton>
  <ToolButton label="Save the plan as a file" icon={icons.save} on.click={save_file()}/>
  <menus.Menu>
    view label() { "Start from" <Icon name={icons.chevron_down}/> }
    <menus.MenuItem on.click={start_from(examples.race_day())}>
      "Race day, with three faults"
    </menus.MenuItem>
    <menus.MenuItem on.click={start_from(examples.flat_list())}>"One flat list"</menus.MenuItem>
    <menus.MenuItem on.click={start_from(examples.blank())}>"A blank plan"</menus.MenuItem>
  </menus.Menu>
}

// A later version of the page may have saved it, or it may be easy to mend by hand.
pub view UnreadablePlan() {
  fn rescue() {
    text = workspace.saved_text() else return
    Files.download(File([text], "unread-telemetry-plan.json"))
  }

  <div class="alert warning" role="alert">
    <p>
      "This is the example, since the plan saved in this browser couldn't be read."
      " Your first change will replace it. "
      <button class="small" on.click={rescue()}>"Save it as a file"</button>
    </p>
  </div>
}
