// Matches a list's rows to a plan's sensors, and gives the new ones their channels.
import unicode
import ./list_reader { Row, read_need }
import ./outline { Name, SensorId }
import ./plan { ChannelFault, NameFault, Plan, as_drawn, is_among, max_channels }
import ./sensor { Hertz, Milliseconds, Sensor, hue_for, id_of_channel }

pub type Fault =
  | extra_cell
  | name(NameFault)
  | long_name
  | repeated_name(first_row: Size)
  | rate
  | gap
  | not_a_channel
  | not_its_channel(Sensor)
  | refused_channel(Int, ChannelFault)
  | repeated_channel(first_row: Size)

pub data FaultyRow { key number: Size, faults: List<Fault> }
pub data Faulty { rows: List<FaultyRow> }

// Returns each row's sensor as the list would have it. The rows can name at most 120 sensors.
pub fn listed_sensors(plan: Plan, rows: [Row]) -> List<Sensor> fails Faulty {
  claim if succeeds {
    result.size == rows.size and every at, row in rows { is_as_listed(result[at], row, plan) }
  }

  check_rows(plan, rows)
  given = rows.filter_map(row => id_of_channel(row.channel))
  var listed = List<Sensor>()
  for row in rows { listed.push(sensor_of(row, plan, given, listed)) }
  listed
}

fn check_rows(plan: Plan, rows: [Row]) fails Faulty {
  var faulty = List<FaultyRow>(), firsts = FirstRows {}
  for row in rows {
    faults = faults_of(row, plan, firsts)
    firsts.note(row, plan)
    if not faults.is_empty() { faulty.push(FaultyRow { number: row.number, faults }) }
  }

  if not faulty.is_empty() { fail Faulty { rows: faulty } }
}

// A matched sensor takes only the row's needs. A new one has the row's name and a free channel.
pub spec fn is_as_listed(sensor: Sensor, row: Row, plan: Plan) -> Bool {
  read_need(row.min_rate) == sensor.min_rate
    and read_need(row.max_gap) == sensor.max_gap
    and (row.channel == "" or id_of_channel(row.channel) == sensor.id)
    and match plan.sensor_named(row.name) {
      some(own) => sensor.id == own.id and sensor.name == own.name and sensor.hue == own.hue
      none => sensor.name == row.name and not is_among(sensor.id, plan.sensors)
    }
}

// The row has no fault.
fn sensor_of(row: Row, plan: Plan, given: [SensorId], earlier: [Sensor]) -> Sensor {
  min_rate = rate_of(row) else panic("the rate was checked")
  max_gap = gap_of(row) else panic("the gap was checked")
  if plan.sensor_named(row.name) is some(own) { return Sensor { ..own, min_rate, max_gap } }
  id = id_of_channel(row.channel) else spare_id(plan, given, earlier)
  Sensor { id, name: Name(row.name), hue: hue_for(id), min_rate, max_gap }
}

// It's the lowest channel that has never been used, or else the lowest that's free.
fn spare_id(plan: Plan, given: [SensorId], earlier: [Sensor]) -> SensorId {
  for id in 0..max_channels {
    if not given.has(id) and not is_among(id, earlier) and not plan.used_ids.has(id) { return id }
  }

  for id in 0..max_channels {
    if not given.has(id) and not is_among(id, earlier) and not is_among(id, plan.sensors) {
      return id
    }
  }

  panic("a plan's sensors and a list's can't fill every channel")
}

fn rate_of(row: Row) -> Hertz? { Hertz.of(try read_need(row.min_rate)) }

fn gap_of(row: Row) -> Milliseconds? { Milliseconds.of(try read_need(row.max_gap)) }

// Where each name and channel was first given, even if that row is at fault.
data FirstRows { names: Map<Text, Size> = Map(), channels: Map<SensorId, Size> = Map() }

fn FirstRows.note(edit self, row: Row, plan: Plan) {
  _ = @names.get_or_insert(name_key(row, plan), row.number)
  if id_of_channel(row.channel) is some(id) { _ = @channels.get_or_insert(id, row.number) }
}

// New names are compared as the form compares them. A saved plan's may be closer than it allows.
fn name_key(row: Row, plan: Plan) -> Text {
  unicode.name_key(if plan.sensor_named(row.name) is none { as_drawn(row.name) } else { row.name })
}

fn faults_of(row: Row, plan: Plan, firsts: FirstRows) -> List<Fault> {
  var faults = List<Fault>()
  if row.has_extra_cell { faults.push(:extra_cell) }
  if name_fault(row, plan, firsts) is some(fault) { faults.push(fault) }
  if channel_fault(row, plan, firsts) is some(fault) { faults.push(fault) }
  if rate_of(row) is none { faults.push(:rate) }
  if gap_of(row) is none { faults.push(:gap) }
  faults
}

fn name_fault(row: Row, plan: Plan, firsts: FirstRows) -> Fault? {
  if plan.sensor_named(row.name) is none {
    if plan.name_fault(row.name, none) is some(fault) { return :name(fault) }
    if Name.of(row.name) is none { return :long_name }
  }

  :repeated_name(try firsts.names.get(name_key(row, plan)))
}

fn channel_fault(row: Row, plan: Plan, firsts: FirstRows) -> Fault? {
  if row.channel == "" { return none }
  id = id_of_channel(row.channel) else return :not_a_channel
  match plan.sensor_named(row.name) {
    some(own) => if id != own.id { return :not_its_channel(own) }
    none => if plan.channel_fault(id) is some(fault) { return :refused_channel(id + 1, fault) }
  }

  :repeated_channel(try firsts.channels.get(id))
}
