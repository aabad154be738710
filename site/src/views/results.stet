// The panel below the lap, which has the figures.
import icons { Icon }
import widgets/tabs
import ../rules/plan { max_sensors }
import ../rules/report { Report }
import ./channels { Channels }
import ./sensor_dialog { add_sensor }
import ./sequence { Sequence }

table Sheet | label: Str {
  channels  | "Channels"
  sequence  | "Sequence"
}

pub view Results(report: Report) {
  var sheet = Sheet.channels

  <section class="panel results" aria-label="Results">
    <header>
      <tabs.Tabs
        id="results"
        aria-label="Results"
        items={Sheet.all}
        selected={@sheet}
        on.select={@sheet = value}
      >
        view label(choice) { {choice.label} }
      </tabs.Tabs>
      if report.channels.size < max_sensors {
        <button class="small" on.click={add_sensor()}><Icon name={icons.plus}/>"New sensor"</button>
      } else {
        <p>"A plan can have {max_sensors} sensors."</p>
      }
    </header>
    <tabs.Panel id="results">
      match @sheet {
        :channels => <Channels report={report}/>
        :sequence => <Sequence report={report}/>
      }
    </tabs.Panel>
  </section>
}
