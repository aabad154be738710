// The panel below the lap, which has the figures.
import icons { Icon }
import widgets/tabs
import ../rules/plan { max_sensors }
import ../rules/report { Report }
import ../workspace
import ./channels { Channels }
import ./import_dialog { import_list }
import ./sensor_dialog { add_sensor }
import ./sequence { Sequence }

table Sheet | label: Str {
  channels  | "Channels"
  sequence  | "Sequence"
}

// With no report, there are only the sensors and their needs to show.
pub view Results(report: Report?) {
  var sheet = Sheet.channels
  var sought = ""

  <section class="panel results" aria-label="Results">
    <header>
      <tabs.Tabs
        id="results"
        aria-label="Results"
        items={Sheet.all.filter(it => it is :channels or report is not none)}
        selected={@sheet}
        on.select={@sheet = value}
      >
        view label(choice) { {choice.label} }
      </tabs.Tabs>
      <div class="row actions">
        if @sheet is :channels or report is none {
          <input
            type="search"
            aria-label="Find a sensor"
            placeholder="Find a sensor"
            value={edit @sought}
          />
        }
        <button class="small" on.click={import_list()}>
          <Icon name={icons.upload}/>"Import a list"
        </button>
        if workspace.current.sensors.size < max_sensors {
          <button class="small" on.click={add_sensor()}>
            <Icon name={icons.plus}/>"New sensor"
          </button>
        } else {
          <p class="muted">"A plan can have {max_sensors} sensors."</p>
        }
      </div>
    </header>
    <tabs.Panel id="results">
      if @sheet is :sequence and report is some(found) {
        <Sequence report={found}/>
      } else {
        <Channels report={report} sought={@sought.trim()}/>
      }
    </tabs.Panel>
  </section>
}
