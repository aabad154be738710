// What the page suggests for the plan that's open.
import ./rules/advice { Advice }
import ./rules/describe
import ./rules/rebuild
import ./workspace

pub live steps: List<Advice> = match workspace.findings {
  some(report) => advice.advise(workspace.current, report)
  none => []
}

pub live fresh_start = if workspace.is_all_well { none } else { rebuild.rebuilt(workspace.current) }

// The position of the step that the pointer or the focus is on.
var pointed_at: Int? = none

// The outline marks these, to show where that step would happen.
pub live marked_entries = if @pointed_at is some(at) and @steps.get(at) is some(step) {
  describe.named_entries(step.idea.change)
} else {
  []
}

pub fn point_at(position: Int?) { @pointed_at = position }
