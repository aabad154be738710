// Telemetry Taking Turns: plans how a racing car's sensors share one radio link.
import widgets/tooltips
import ./views/channels { Channels }
import ./workspace

view Page() {
  <div class="app dark">
    <header class="top"><h1>"Telemetry Taking Turns"</h1></header>
    <main>
      if workspace.findings is some(report) {
        <section class="panel results"><Channels report={report}/></section>
      }
    </main>
    <tooltips.Tooltips/>
  </div>
}
