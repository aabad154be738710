// What the person has picked. An id can outlast what it names, as after Undo, so each is looked up.
import ./rules/outline { EntryId, SensorId }
import ./rules/report { Channel, Report }
import ./workspace

var entry_id: EntryId? = none
var sensor_id: SensorId? = none
var hidden_ids = Set<EntryId>()

// The outline keeps this row picked through a fold, and unfolds its groups if it moves.
pub live remembered = workspace.listings.first_where(listing => listing.id == @entry_id)

// What keys and buttons act on. There's nothing while a folded group hides the picked row.
pub live entry = if @remembered is some(row) and not @hidden_ids.has(row.id) { row } else { none }

// The channel whose silence is shown on the lap. Until one is picked, it's the most overdue.
pub live channel = spotlight(workspace.findings, @sensor_id)

fn spotlight(findings: Report?, picked: SensorId?) -> Channel? {
  report = try findings
  if picked is some(id) and report.channel(id) is some(found) { found } else { report.tightest() }
}

pub fn pick_entry(id: EntryId?) {
  @entry_id = id
  if @remembered?.item is some(:sensor(sensor)) { @sensor_id = sensor }
}

pub fn set_hidden(ids: Set<EntryId>) { @hidden_ids = ids }

pub fn pick_sensor(id: SensorId) { @sensor_id = id }

pub fn clear() { (@entry_id, @sensor_id) = (none, none) }
