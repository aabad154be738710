// The panel below the lap, which has the figures.
import icons { Icon }
import ../rules/plan { max_sensors }
import ../rules/report { Report }
import ./channels { Channels }
import ./sensor_dialog { add_sensor }

pub view Results(report: Report) {
  <section class="panel results" aria-label="Results">
    <header>
      <h2>"Channels"</h2>
      if report.channels.size < max_sensors {
        <button class="small" on.click={add_sensor()}><Icon name={icons.plus}/>"New sensor"</button>
      } else {
        <p>"A plan can have {max_sensors} sensors."</p>
      }
    </header>
    <Channels report={report}/>
  </section>
}
