// Matches a list's rows to a plan's sensors, and gives the new ones their channels.
import ./channel_numbers { ChannelFault, max_channels }
import ./list_reader { Row, read_need }
import ./outline { Name, SensorId }
import ./plan { Plan, is_among }
import ./sensor { Hertz, Milliseconds, Sensor, channel_of_id, hue_for, id_of_channel }
import ./sensor_names { Meaning, NameFault, is_meant_by, meanings }

pub type Fault =
  | extra_cell
  | name(NameFault)
  | long_name
  | repeated_name(first_row: Size)
  | rate
  | gap
  | not_a_channel
  | not_its_channel(Sensor)
  | refused_channel(Int, ChannelFault)
  | repeated_channel(first_row: Size)

pub data FaultyRow { key number: Size, faults: List<Fault> }
pub data Faulty { rows: List<FaultyRow> }

// A row, and the sensor that its name stands for.
pub data MatchedRow { row: Row, meaning: Meaning }

pub fn match_rows(plan: Plan, rows: [Row]) -> List<MatchedRow> {
  claim result.size == rows.size and every at, row in rows {
    result[at].row == row and is_meant_by(result[at].meaning, row.name, plan.sensors)
  }

  found = meanings(rows.map(row => row.name), plan.sensors)
  List.filled_by(rows.size, at => MatchedRow { row: rows[at], meaning: found[at] })
}

// Returns each row's sensor as the list would have it. The rows can name at most 120 sensors.
pub fn listed_sensors(plan: Plan, matches: [MatchedRow]) -> List<Sensor> fails Faulty {
  proved require every it in matches { is_meant_by(it.meaning, it.row.name, plan.sensors) }
  claim if succeeds {
    result.size == matches.size and every at, it in matches { is_as_listed(result[at], it, plan) }
  }

  claim if succeeds { reuses_only_when_spent(result, plan) }

  check_rows(plan, matches)
  given = matches.filter_map(it => id_of_channel(it.row.channel))
  var listed = List<Sensor>()
  for at, it in matches {
    invariant listed.size == at
      and every done in 0..at { is_as_listed(listed[done], matches[done], plan) }
    invariant every sensor in listed {
      if is_reused(sensor.id, plan) { are_spent(plan, given, listed) }
    }

    listed.push(sensor_of(it, plan, given, listed))
  }

  listed
}

fn check_rows(plan: Plan, matches: [MatchedRow]) fails Faulty {
  claim if succeeds {
    every it in matches { has_sound_channel(it, plan) }
  }

  var faulty = List<FaultyRow>(), firsts = FirstRows {}
  for at, it in matches {
    invariant if faulty.is_empty() {
      every done in matches[..at] { has_sound_channel(done, plan) }
    }

    faults = faults_of(it, plan, firsts)
    firsts.note(it)
    if not faults.is_empty() { faulty.push(FaultyRow { number: it.row.number, faults }) }
  }

  if not faulty.is_empty() { fail Faulty { rows: faulty } }
}

// A known sensor takes only the row's needs. A new one has the row's name and a free channel.
pub spec fn is_as_listed(sensor: Sensor, matched: MatchedRow, plan: Plan) -> Bool {
  MatchedRow { row, meaning } = matched
  read_need(row.min_rate) == sensor.min_rate
    and read_need(row.max_gap) == sensor.max_gap
    and (row.channel == "" or id_of_channel(row.channel) == sensor.id)
    and match meaning {
      :known(own) => sensor.id == own.id and sensor.name == own.name and sensor.hue == own.hue
      :new(name, _) => sensor.name == name and not is_among(sensor.id, plan.sensors)
    }
}

// A receiver with an older list mustn't take a new sensor for one that's gone. So a new sensor has
// a used channel only if the import leaves none unused.
pub spec fn reuses_only_when_spent(listed: [Sensor], plan: Plan) -> Bool {
  every sensor in listed {
    if is_reused(sensor.id, plan) { are_spent(plan, [], listed) }
  }
}

spec fn is_reused(id: SensorId, plan: Plan) -> Bool {
  plan.used_ids.has(id) and not is_among(id, plan.sensors)
}

spec fn are_spent(plan: Plan, given: [SensorId], listed: [Sensor]) -> Bool {
  every id in 0..255 {
    plan.used_ids.has(id) or given.has(id) or is_among(id, listed)
  }
}

spec fn has_sound_channel(matched: MatchedRow, plan: Plan) -> Bool {
  MatchedRow { row, meaning } = matched
  row.channel == ""
    or (id_of_channel(row.channel) is some(id) and match meaning {
      :known(own) => id == own.id
      :new(_, _) => channel_numbers.channel_fault(plan, id) is none
    })
}

// The row has no fault.
fn sensor_of(matched: MatchedRow, plan: Plan, given: [SensorId], earlier: [Sensor]) -> Sensor {
  proved require is_meant_by(matched.meaning, matched.row.name, plan.sensors)
  proved require has_sound_channel(matched, plan)
  claim is_as_listed(result, matched, plan)
  claim if is_reused(result.id, plan) { are_spent(plan, given, earlier) }

  min_rate = rate_of(matched.row) else panic("the rate was checked")
  max_gap = gap_of(matched.row) else panic("the gap was checked")
  match matched.meaning {
    :known(own) => Sensor { ..own, min_rate, max_gap }
    :new(name, _) => {
      id = id_of_channel(matched.row.channel) else spare_id(plan, given, earlier)
      Sensor { id, name: Name(name), hue: hue_for(id), min_rate, max_gap }
    }
  }
}

// It's the lowest channel that has never been used, or else the lowest that's free.
fn spare_id(plan: Plan, given: [SensorId], earlier: [Sensor]) -> SensorId {
  claim not is_among(result, plan.sensors)
  claim if plan.used_ids.has(result) { are_spent(plan, given, earlier) }

  for id in 0..max_channels {
    if not given.has(id) and not is_among(id, earlier) and not plan.used_ids.has(id) { return id }
  }

  for id in 0..max_channels {
    if not given.has(id) and not is_among(id, earlier) and not is_among(id, plan.sensors) {
      return id
    }
  }

  panic("a plan's sensors and a list's can't fill every channel")
}

fn rate_of(row: Row) -> Hertz? { Hertz.of(try read_need(row.min_rate)) }

fn gap_of(row: Row) -> Milliseconds? { Milliseconds.of(try read_need(row.max_gap)) }

// Where each name and channel was first given, even if that row is at fault.
data FirstRows { names: Map<Text, Size> = Map(), channels: Map<SensorId, Size> = Map() }

fn FirstRows.note(edit self, matched: MatchedRow) {
  MatchedRow { row, meaning } = matched
  _ = @names.get_or_insert(meaning.repeat_key(), row.number)
  if id_of_channel(row.channel) is some(id) { _ = @channels.get_or_insert(id, row.number) }
}

fn faults_of(matched: MatchedRow, plan: Plan, firsts: FirstRows) -> List<Fault> {
  claim if result.is_empty() { has_sound_channel(matched, plan) }

  var faults = List<Fault>()
  if matched.row.has_extra_cell { faults.push(:extra_cell) }
  if name_fault(matched.meaning, plan, firsts) is some(fault) { faults.push(fault) }
  if channel_fault(matched, plan, firsts) is some(fault) { faults.push(fault) }
  if rate_of(matched.row) is none { faults.push(:rate) }
  if gap_of(matched.row) is none { faults.push(:gap) }
  faults
}

fn name_fault(meaning: Meaning, plan: Plan, firsts: FirstRows) -> Fault? {
  if meaning is :new(name, _) {
    if sensor_names.name_fault(name, none, plan.sensors) is some(fault) { return :name(fault) }
    if Name.of(name) is none { return :long_name }
  }

  :repeated_name(try firsts.names.get(meaning.repeat_key()))
}

fn channel_fault(matched: MatchedRow, plan: Plan, firsts: FirstRows) -> Fault? {
  if matched.row.channel == "" { return none }
  id = id_of_channel(matched.row.channel) else return :not_a_channel
  match matched.meaning {
    :known(own) => if id != own.id { return :not_its_channel(own) }
    :new(_, _) => if channel_numbers.channel_fault(plan, id) is some(fault) {
      return :refused_channel(channel_of_id(id), fault)
    }
  }

  :repeated_channel(try firsts.channels.get(id))
}
