// The page's title, and the controls that act on the whole plan.
import icons { Icon }
import ../commands
import ../workspace
import ./export_dialog { ExportDialog }
import ./number_fields { LinkField }
import ./plan_menu { PlanMenu }
import ./tool_button { ToolButton }

pub view TopBar() {
  var is_exporting = false

  <header class="top">
    <i class="flag"></i>
    <hgroup>
      <h1>"Telemetry Taking Turns"</h1>
      <p>"The radio sends one reading at a time. How long does each sensor go unheard?"</p>
    </hgroup>
    <div class="controls">
      <label class="link">
        "Link"
        <LinkField/>
        "slots/s"
      </label>
      <ToolButton
        label="Undo"
        icon={icons.undo_2}
        disabled={not workspace.can_undo}
        on.click={workspace.undo_change()}
      />
      <ToolButton
        label="Redo"
        icon={icons.redo_2}
        disabled={not workspace.can_redo}
        on.click={workspace.redo_change()}
      />
      <ToolButton
        label="How it works"
        icon={icons.circle_question_mark}
        on.click={commands.set_help(true)}
      />
      <PlanMenu/>
      <button class="primary" on.click={@is_exporting = true}>
        <Icon name={icons.download}/>"Export"
      </button>
    </div>
  </header>
  if @is_exporting {
    <ExportDialog report={workspace.findings} on.close={@is_exporting = false}/>
  }
}
