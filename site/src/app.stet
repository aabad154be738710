// Telemetry Taking Turns: plans how a racing car's sensors share one radio link.
must be proved

import widgets/toasts
import widgets/tooltips
import ./commands
import ./rules/rotation { max_cycle }
import ./views/advice_panel { AdvicePanel, RebuildButton }
import ./views/help { Help }
import ./views/import_dialog { ImportDialog }
import ./views/lap { Lap }
import ./views/outline_panel { OutlinePanel }
import ./views/plan_menu { ReplaceDialog, UnreadablePlan }
import ./views/results { Results }
import ./views/sensor_dialog { SensorDialog }
import ./views/top_bar { TopBar }
import ./workspace

view Page() {
  <div class="app dark" on.keydown={commands.press(event)}>
    <TopBar/>
    if workspace.is_unreadable { <UnreadablePlan/> }
    <main>
      <OutlinePanel/>
      if workspace.findings is some(report) {
        <Lap report={report}/>
        <AdvicePanel report={report}/>
        <Results report={report}/>
      } else {
        <TooLong/>
        <Results report={none}/>
      }
    </main>
    <SensorDialog/>
    <ImportDialog/>
    <ReplaceDialog/>
    if commands.shows_help { <Help/> }
    <tooltips.Tooltips/>
    <toasts.ToastList/>
  </div>
}

view TooLong() {
  <section class="panel too-long" role="status">
    <h2>"This outline takes more than {max_cycle.with_commas()} slots to repeat"</h2>
    <p>
      "That's too long to unroll, so nothing is measured. Group sizes that share no factors multiply:"
      " groups of 7, 9 and 11 line up every 693 rounds, but groups of 6, 12 and 12 do every 12."
      " Pad a group with idle slots, or undo the last change."
    </p>
    <RebuildButton/>
  </section>
}
