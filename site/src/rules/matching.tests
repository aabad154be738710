import ./examples
import ./helpers { first_ids, renamed, without }
import ./list_reader { read_rows }

fn listed(plan: Plan, lines: [Text]) -> List<Sensor> {
  rows = read_rows("channel,sensor,min_rate_hz,max_gap_ms\n" + lines.join("\n"))
  listed_sensors(plan, match_rows(plan, rows))
}

fn channels(plan: Plan, lines: [Text]) -> List<Int> {
  listed(plan, lines).map(sensor => sensor.channel())
}

fn faults(plan: Plan, lines: [Text]) -> List<(Int, Fault)> {
  _ = listed(plan, lines) catch Faulty(faulty) {
    return faulty.rows.flat_map(row => row.faults.map(fault => (Int(row.number), fault)))
  }

  []
}

test "a matched sensor takes the row's needs, and keeps the rest" {
  plan = examples.race_day()
  expect listed(plan, [",GEAR,0,0.1", "1,front suspension,100000,600000"]) == [
    Sensor { ..plan.sensors[6], min_rate: 0, max_gap: 0.1 },
    Sensor { ..plan.sensors[0], min_rate: 100_000, max_gap: 600_000 },
  ]
}

test "a blank channel gets the lowest never used that no row gives, even a later row" {
  plan = without(examples.race_day(), 6)
  expect channels(plan, [",a,1,1", "255,b,1,1", ",c,1,1", "12,d,1,1", "14,e,1,1"])
    == [13, 255, 15, 12, 14]
}

test "a used channel is given again only once the others have run out" {
  plan = Plan { ..without(without(examples.race_day(), 2), 6), used_ids: first_ids(253) }
  expect channels(plan, [",a,1,1", ",b,1,1", ",c,1,1", "254,d,1,1"]) == [255, 3, 7, 254]
  expect faults(plan, ["7,a,1,1"]) == [(2, :refused_channel(7, :used))]

  spent = Plan { ..plan, used_ids: first_ids(255) }
  expect channels(spent, [",a,1,1", "3,b,1,1", "200,c,1,1"]) == [7, 3, 200]
  expect faults(spent, ["1,a,1,1"]) == [(2, :refused_channel(1, :held("Front suspension")))]
}

test "a new sensor is named by the form's rules" {
  lines = [",,1,1", ",\u{200b},1,1", ",IDLE,1,1", ",Oil  pressure,1,1", ",{"é".repeat(41)},1,1"]
  expect faults(examples.race_day(), lines + [",{"é".repeat(40)},1,1"]) == [
    (2, :name(:blank)), (3, :name(:blank)), (4, :name(:taken)), (5, :name(:taken)), (6, :long_name),
  ]
}

test "a name or a channel that's given twice is the later row's fault, even after a faulty row" {
  lines: List<Text> = [
    "20,Yaw rate,x,1", ",yaw  rate,1,1", "020,b,1,1", ",Gear,1,1", ",gear,1,1", "20,c,1,1",
  ]
  expect faults(examples.race_day(), lines) == [
    (2, :rate),
    (3, :repeated_name(2)),
    (4, :repeated_channel(2)),
    (6, :repeated_name(5)),
    (7, :repeated_channel(2)),
  ]
}

test "every fault of a row is found" {
  plan = examples.race_day()
  expect faults(plan, ["8,Gear,100000.1,0,x", "0,a,,600000.1"]) == [
    (2, :extra_cell),
    (2, :not_its_channel(plan.sensors[6])),
    (2, :rate),
    (2, :gap),
    (3, :not_a_channel),
    (3, :rate),
    (3, :gap),
  ]
}

test "saved names that only the form would refuse are each matched by their own row" {
  plan = renamed(examples.race_day(), 0, "Oil  pressure")
  expect channels(plan, [",oil pressure,1,1", ",oil  pressure,1,1"]) == [9, 1]
}

test "a sheet that's numbered all the way down has only its unnamed rows at fault" {
  lines: List<Text> = [",Yaw,1,1"]
  expect faults(examples.blank(), lines + List.filled_by(255, id => "{id + 1},,1,1"))
    == List.filled_by(255, id => (id + 3, Fault.name(:blank)))
}
