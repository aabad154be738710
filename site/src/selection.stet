// What the person has picked. An id can outlast what it names, as after Undo, so each is looked up.
import ./rules/outline { EntryId, SensorId }
import ./rules/report { Channel, Report }
import ./workspace

var entry_id: EntryId? = none
var sensor_id: SensorId? = none

pub live entry = workspace.listings.first_where(listing => listing.id == @entry_id)

// The channel whose silence is shown on the lap. Until one is picked, it's the most overdue.
pub live channel = spotlight(workspace.findings, @sensor_id)

fn spotlight(findings: Report?, picked: SensorId?) -> Channel? {
  report = try findings
  if picked is some(id) and report.channel(id) is some(found) { found } else { report.tightest() }
}

pub fn pick_entry(id: EntryId?) {
  @entry_id = id
  if @entry?.item is some(:sensor(sensor)) { @sensor_id = sensor }
}

pub fn pick_sensor(id: SensorId) { @sensor_id = id }

pub fn clear() { (@entry_id, @sensor_id) = (none, none) }
