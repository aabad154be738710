// Plans to start from.
import ./outline { Item, Name, group_of }
import ./plan { Plan }
import ./sensor { Hertz, Hue, Milliseconds, Sensor }

table Car          | label: Name        | hue: Hue | min_rate: Hertz | max_gap: Milliseconds {
  front_suspension | "Front suspension" | 205      | 150             | 6
  rear_suspension  | "Rear suspension"  | 262      | 150             | 6
  brake_pressure   | "Brake pressure"   | 340      | 40              | 25
  steering_angle   | "Steering angle"   | 302      | 20              | 50
  throttle         | "Throttle"         | 145      | 15              | 60
  engine_speed     | "Engine speed"     | 100      | 20              | 50
  gear             | "Gear"             | 175      | 5               | 200
  tyre_pressure    | "Tyre pressure"    | 235      | 2               | 500
  oil_pressure     | "Oil pressure"     | 58       | 15              | 100
  oil_temperature  | "Oil temperature"  | 80       | 1               | 1000
  fuel_level       | "Fuel level"       | 122      | 0.5             | 2000
}

fn Car.sensor(self) -> Sensor {
  Sensor { id: Int(self), name: @label, hue: @hue, min_rate: @min_rate, max_gap: @max_gap }
}

fn listed(sensor: Car) -> Item { :sensor(Int(sensor)) }

fn group(name: Name, items: [Item]) -> Item { :group(group_of(name, items)) }

fn car_plan(items: [Item]) -> Plan {
  sensors = Car.all.map(car => car.sensor())
  outline = group_of("Radio link", items).numbered()
  Plan { link: 500, sensors, outline, used_ids: Set.of(sensors.map(sensor => sensor.id)) }
}

// This has one fault of each kind: a sensor that's badly spaced across the wrap, one that's badly
// spaced inside its group, and one that's nested too deep for its rate.
pub fn race_day() -> Plan {
  (brakes, front, rear) =
    (listed(:brake_pressure), listed(:front_suspension), listed(:rear_suspension))
  driver = group("Driver", [brakes, brakes, listed(:steering_angle), listed(:throttle)])
  fluids = group("Fluids", [listed(:oil_pressure), listed(:oil_temperature), listed(:fuel_level)])
  tyres = group("Tyres", [listed(:tyre_pressure), :idle, :idle])
  car = group("Car", [listed(:engine_speed), fluids, listed(:gear), tyres])
  car_plan([rear, front, rear, driver, front, car])
}

// Every sensor gets the same share, whatever it needs.
pub fn flat_list() -> Plan { car_plan(Car.all.map(listed) + [Item.idle]) }

pub fn blank() -> Plan {
  Plan { link: 500, sensors: [], outline: group_of("Radio link", []), used_ids: Set() }
}

pub fn is_example(plan: Plan) -> Bool {
  plan == race_day() or plan == flat_list() or plan == blank()
}
