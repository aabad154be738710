// Matches a list's rows to a plan's sensors, and gives the new ones their channels.
import unicode
import ./channel_numbers { ChannelFault, max_channels }
import ./list_reader { Row, read_need }
import ./outline { Name, SensorId }
import ./plan { Plan, is_among }
import ./sensor { Hertz, Milliseconds, Sensor, hue_for, id_of_channel }
import ./sensor_names { NameFault, are_alike, as_drawn, on_one_line }

pub type Fault =
  | extra_cell
  | name(NameFault)
  | long_name
  | repeated_name(first_row: Size)
  | rate
  | gap
  | not_a_channel
  | not_its_channel(Sensor)
  | refused_channel(Int, ChannelFault)
  | repeated_channel(first_row: Size)

pub data FaultyRow { key number: Size, faults: List<Fault> }
pub data Faulty { rows: List<FaultyRow> }

// Puts each row's name on one line. But a plan that was saved earlier can have a line break in a
// name, and a row for that sensor gets its name as it was saved.
pub fn unwrapped(plan: Plan, rows: [Row]) -> List<Row> {
  claim result.size == rows.size and every at, row in rows {
    result[at] == (Row { ..row, name: result[at].name })
      and is_meant_by(result[at].name, row.name, plan)
  }

  wrapped = plan.sensors.filter(sensor => on_one_line(sensor.name) != sensor.name)
  rows.map(row => Row { ..row, name: meant_name(row.name, plan, wrapped) })
}

fn meant_name(name: Str, plan: Plan, wrapped: [Sensor]) -> Text {
  proved require every sensor in wrapped { plan.sensors.has(sensor) }
  claim is_meant_by(result, name, plan)

  plain = on_one_line(name)
  alike =
    wrapped.first_where(sensor => are_alike(on_one_line(sensor.name), plain)) else return plain

  // Saved names may differ only in their breaks, so the closest comes first.
  (plan.sensor_named(name) else plan.sensor_named(plain) else alike).name
}

// It's the row's name on one line, or a sensor's that differs from that only in case or wrapping.
spec fn is_meant_by(meant: Str, name: Str, plan: Plan) -> Bool {
  plain = on_one_line(name)
  meant == plain
    or (plan.sensors.any(sensor => sensor.name == meant)
      and (are_alike(name, meant)
        or are_alike(plain, meant)
        or are_alike(on_one_line(meant), plain)))
}

// Returns each row's sensor as the list would have it. The rows can name at most 120 sensors.
pub fn listed_sensors(plan: Plan, rows: [Row]) -> List<Sensor> fails Faulty {
  claim if succeeds {
    result.size == rows.size and every at, row in rows { is_as_listed(result[at], row, plan) }
  }

  claim if succeeds { reuses_only_when_spent(result, plan) }

  check_rows(plan, rows)
  given = rows.filter_map(row => id_of_channel(row.channel))
  var listed = List<Sensor>()
  for at, row in rows {
    invariant listed.size == at
      and every done in 0..at { is_as_listed(listed[done], rows[done], plan) }
    invariant every sensor in listed {
      if is_reused(sensor.id, plan) { are_spent(plan, given, listed) }
    }

    listed.push(sensor_of(row, plan, given, listed))
  }

  listed
}

fn check_rows(plan: Plan, rows: [Row]) fails Faulty {
  claim if succeeds {
    every row in rows { has_sound_channel(row, plan) }
  }

  var faulty = List<FaultyRow>(), firsts = FirstRows {}
  for at, row in rows {
    invariant if faulty.is_empty() {
      every done in rows[..at] { has_sound_channel(done, plan) }
    }

    faults = faults_of(row, plan, firsts)
    firsts.note(row, plan)
    if not faults.is_empty() { faulty.push(FaultyRow { number: row.number, faults }) }
  }

  if not faulty.is_empty() { fail Faulty { rows: faulty } }
}

// A matched sensor takes only the row's needs. A new one has the row's name and a free channel.
pub spec fn is_as_listed(sensor: Sensor, row: Row, plan: Plan) -> Bool {
  read_need(row.min_rate) == sensor.min_rate
    and read_need(row.max_gap) == sensor.max_gap
    and (row.channel == "" or id_of_channel(row.channel) == sensor.id)
    and match plan.sensor_named(row.name) {
      some(own) => sensor.id == own.id and sensor.name == own.name and sensor.hue == own.hue
      none => sensor.name == row.name and not is_among(sensor.id, plan.sensors)
    }
}

// A receiver with an older list mustn't take a new sensor for one that's gone. So a new sensor has
// a used channel only if the import leaves none unused.
pub spec fn reuses_only_when_spent(listed: [Sensor], plan: Plan) -> Bool {
  every sensor in listed {
    if is_reused(sensor.id, plan) { are_spent(plan, [], listed) }
  }
}

spec fn is_reused(id: SensorId, plan: Plan) -> Bool {
  plan.used_ids.has(id) and not is_among(id, plan.sensors)
}

spec fn are_spent(plan: Plan, given: [SensorId], listed: [Sensor]) -> Bool {
  every id in 0..255 {
    plan.used_ids.has(id) or given.has(id) or is_among(id, listed)
  }
}

spec fn has_sound_channel(row: Row, plan: Plan) -> Bool {
  row.channel == ""
    or (id_of_channel(row.channel) is some(id) and match plan.sensor_named(row.name) {
      some(own) => id == own.id
      none => channel_numbers.channel_fault(plan, id) is none
    })
}

// The row has no fault.
fn sensor_of(row: Row, plan: Plan, given: [SensorId], earlier: [Sensor]) -> Sensor {
  proved require has_sound_channel(row, plan)
  claim is_as_listed(result, row, plan)
  claim if is_reused(result.id, plan) { are_spent(plan, given, earlier) }

  min_rate = rate_of(row) else panic("the rate was checked")
  max_gap = gap_of(row) else panic("the gap was checked")
  if plan.sensor_named(row.name) is some(own) { return Sensor { ..own, min_rate, max_gap } }
  id = id_of_channel(row.channel) else spare_id(plan, given, earlier)
  Sensor { id, name: Name(row.name), hue: hue_for(id), min_rate, max_gap }
}

// It's the lowest channel that has never been used, or else the lowest that's free.
fn spare_id(plan: Plan, given: [SensorId], earlier: [Sensor]) -> SensorId {
  claim not is_among(result, plan.sensors)
  claim if plan.used_ids.has(result) { are_spent(plan, given, earlier) }

  for id in 0..max_channels {
    if not given.has(id) and not is_among(id, earlier) and not plan.used_ids.has(id) { return id }
  }

  for id in 0..max_channels {
    if not given.has(id) and not is_among(id, earlier) and not is_among(id, plan.sensors) {
      return id
    }
  }

  panic("a plan's sensors and a list's can't fill every channel")
}

fn rate_of(row: Row) -> Hertz? { Hertz.of(try read_need(row.min_rate)) }

fn gap_of(row: Row) -> Milliseconds? { Milliseconds.of(try read_need(row.max_gap)) }

// Where each name and channel was first given, even if that row is at fault.
data FirstRows { names: Map<Text, Size> = Map(), channels: Map<SensorId, Size> = Map() }

fn FirstRows.note(edit self, row: Row, plan: Plan) {
  _ = @names.get_or_insert(name_key(row, plan), row.number)
  if id_of_channel(row.channel) is some(id) { _ = @channels.get_or_insert(id, row.number) }
}

// New names are compared as the form compares them. A saved plan's may be closer than it allows.
fn name_key(row: Row, plan: Plan) -> Text {
  unicode.name_key(if plan.sensor_named(row.name) is none { as_drawn(row.name) } else { row.name })
}

fn faults_of(row: Row, plan: Plan, firsts: FirstRows) -> List<Fault> {
  claim if result.is_empty() { has_sound_channel(row, plan) }

  var faults = List<Fault>()
  if row.has_extra_cell { faults.push(:extra_cell) }
  if name_fault(row, plan, firsts) is some(fault) { faults.push(fault) }
  if channel_fault(row, plan, firsts) is some(fault) { faults.push(fault) }
  if rate_of(row) is none { faults.push(:rate) }
  if gap_of(row) is none { faults.push(:gap) }
  faults
}

fn name_fault(row: Row, plan: Plan, firsts: FirstRows) -> Fault? {
  if plan.sensor_named(row.name) is none {
    if sensor_names.name_fault(row.name, none, plan.sensors) is some(fault) { return :name(fault) }
    if Name.of(row.name) is none { return :long_name }
  }

  :repeated_name(try firsts.names.get(name_key(row, plan)))
}

fn channel_fault(row: Row, plan: Plan, firsts: FirstRows) -> Fault? {
  if row.channel == "" { return none }
  id = id_of_channel(row.channel) else return :not_a_channel
  match plan.sensor_named(row.name) {
    some(own) => if id != own.id { return :not_its_channel(own) }
    none => if channel_numbers.channel_fault(plan, id) is some(fault) {
      return :refused_channel(id + 1, fault)
    }
  }

  :repeated_channel(try firsts.channels.get(id))
}
