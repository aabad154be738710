// The suggestions, each with what it would do to the sensors.
import icons { Icon }
import ../rules/advice { Advice }
import ../rules/capacity
import ../rules/describe
import ../rules/report { Channel, Report }
import ../rules/sensor { LinkRate }
import ../selection
import ../suggestions
import ../workspace
import ./words

pub view AdvicePanel(report: Report) {
  <section class="panel advice" aria-label="Suggestions">
    <header>
      <h2>"Suggestions"</h2>
      <p class="summary">{summary(report)}</p>
    </header>
    <ul tabindex="-1">
      for position, step in suggestions.steps key position {
        sentence = describe.instruction(step.idea.change, workspace.current)

        // A press can save a field and so change the steps. The key makes a new button for new
        // words, so that the click can't do what the person never read.
        <Step key={sentence} position={position} step={step} sentence={sentence} before={report}/>
      }
      if workspace.is_all_well
          and suggestions.steps.is_empty()
          and not report.channels.is_empty()
          and report.can_be_sent() {
        <li class="finished"><Icon name={icons.flag}/>"Ready to export."</li>
      }
    </ul>
    if not workspace.is_all_well {
      <footer>
        <RebuildButton/>
        if capacity.slowest_passing_link(report) is some(link) {
          <button
            key={link}
            class="small"
            data-tip="The slowest link on which this outline passes"
            on.click={workspace.set_link(link)}
          >
            "Use {link.with_commas()} slots/s"
          </button>
        }
      </footer>
    }
  </section>
}

fn summary(report: Report) -> Text {
  if report.channels.is_empty() { return "Add some sensors, and say what each one needs." }
  if workspace.is_all_well {
    if suggestions.steps.is_empty() { return "Every sensor passes." }
    return "Every sensor passes. These optional steps keep it that way."
  }

  if capacity.is_overloaded(workspace.current) {
    return "The sensors need more than the whole link, so no outline can pass. Ease a need, or use a faster link."
  }

  if suggestions.steps.any(step => step.outcome.passing() > report.passing()) {
    return "Each was tried on the whole {words.measured_noun(report)}, and fails no sensor that passes now."
  }

  match (suggestions.steps.is_empty(), suggestions.fresh_start is not none) {
    (false, true) => "These only bring a sensor closer. Rebuilding would pass them all at once."
    (false, false) => "These bring a sensor closer, but none makes it pass."
    (true, true) => "No single step was found that helps, but rebuilding would pass every sensor."
    (true, false) => "No single step was found that helps. Try a change by hand, ease a need, or use a faster link."
  }
}

pub view RebuildButton() {
  if suggestions.fresh_start is some(plan) {
    <button
      class="small"
      data-tip="Replaces your groups with an outline in which every sensor passes"
      on.click={
        workspace.adopt(plan)
        selection.pick_entry(none)
      }
    >
      <Icon name={icons.wand_sparkles}/>"Rebuild from the needs"
    </button>
  }
}

view Step(position: Int, step: Advice, sentence: Str, before: Report) {
  // The second click of a double click would land on whichever step comes next.
  fn apply(clicks: Int) {
    if clicks > 1 { return }
    selection.pick_sensor(step.sensor)
    workspace.adopt(step.plan)
    suggestions.point_at(none)
  }

  <li
    class="step"
    on.pointerenter={suggestions.point_at(position)}
    on.pointerleave={suggestions.point_at(none)}
    on.focusin={suggestions.point_at(position)}
    on.focusout={suggestions.point_at(none)}
  >
    <p class="instruction">
      <b class="kind {step.idea.kind.name}">{step.idea.kind.label}</b>" {sentence}"
    </p>
    <button class="small" aria-label="Apply: {sentence}" on.click={apply(event.click_count)}>
      "Apply"
    </button>
    <Effects step={step} before={before}/>
  </li>
}

// Lists every sensor whose rate or gap would change, beginning with the one that the step is for.
view Effects(step: Advice, before: Report) {
  after = step.outcome

  <div class="effects">
    for now in after.channels.sorted_by(it => it.sensor.id != step.sensor) key now.sensor.id {
      was = before.channel(now.sensor.id) else continue
      if was.share == now.share and was.gap?.length == now.gap?.length { continue }
      <Effect was={was} now={now} link={before.link}/>
    }
    if after.cycle != before.cycle { <p>"Cycle {before.cycle} → {after.cycle} slots"</p> }
  </div>
}

view Effect(was: Channel, now: Channel, link: LinkRate) {
  <p>
    <span class="sensor-name toned" style.--hue={now.sensor.hue}>{now.sensor.name}</span>
    " "
    <span class="change">{words.change_text(was, now, link)}</span>
    if now.passes() and not was.passes() { " " <b class="mended">"passes"</b> }
  </p>
}
