// Builds a C program on the exported header, and checks what that program would send.
import exec
import io
import /site/src/rules/examples
import /site/src/rules/outline { Item, Name, group_of }
import /site/src/rules/plan { Plan }
import /site/src/rules/report { Report, assess }
import /site/src/rules/sensor { Sensor }
import /site/src/rules/transmission

const firmware = """
  #include <stdio.h>
  #include "transmission_table.h"

  int main(void) \{
    printf("%d %d:", TELEMETRY_SLOTS_PER_SECOND, TELEMETRY_CYCLE_LENGTH);
    printf(" %d %d %d", TELEMETRY_IDLE, TELEMETRY_1_OIL_TEMP, TELEMETRY_2_OIL_TEMP);
    printf(" %d %d:", TELEMETRY_10, TELEMETRY_255_IDLE);
    for (int n = 0; n < 16; n++) printf(" %d", telemetry_table[n % TELEMETRY_CYCLE_LENGTH]);
    return 0;
  }

  """

const table_printer = """
  #include <stdio.h>
  #include "transmission_table.h"

  int main(void) \{
    printf("%d %d:", TELEMETRY_CYCLE_LENGTH, (int)sizeof telemetry_table);
    for (int n = 0; n < TELEMETRY_CYCLE_LENGTH; n++) printf(" %d", telemetry_table[n]);
    return 0;
  }

  """

const race_day_cycle = " 2 1 2 3 1 6 2 1 2 3 1 9 2 1 2 4 1 7 2 1 2 5 1 8"
  + " 2 1 2 3 1 6 2 1 2 3 1 10 2 1 2 4 1 7 2 1 2 5 1 0"
  + " 2 1 2 3 1 6 2 1 2 3 1 11 2 1 2 4 1 7 2 1 2 5 1 0"

fn named(id: u8, name: Name) -> Sensor { Sensor { id, name, hue: 0, min_rate: 1, max_gap: 100 } }

// C spells two of these names alike and one not at all, and the last has the highest channel.
fn awkward_plan() -> Plan {
  sensors = [
    named(0, "Oil */ temp"), named(1, "Oil\ntemp\\"), named(9, "油温"), named(254, "idle?"),
  ]
  rest = [Item.sensor(1), :idle, :sensor(9), :sensor(254), :idle, :idle, :sensor(9)]
  outline = group_of("Link", [Item.sensor(0), :group(group_of("Rest", rest))]).numbered()
  Plan { link: 4800, sensors, outline, used_ids: Set.of(sensors.map(sensor => sensor.id)) }
}

fn printed_by(source: Str, table: Report) -> Text {
  io.with_temp_folder(folder => {
    io.save("{folder}/transmission_table.h", transmission.exported(table, :c_header))
    io.save("{folder}/firmware.c", source)
    start = exec.Start { folder }
    _ = exec.output("cc -std=c99 -pedantic -Wall -Werror firmware.c", start, timeout: 60s)
    program: Path = "{folder}/a.out"
    exec.output("{program}", timeout: 10s)
  })
}

fn main() -> u8 {
  exec.check_exists("cc") catch _ {
    io.save("{Env.get("SKIP_FILE") else return 1}", "there's no C compiler")
    return 0
  }

  cycle = assess(awkward_plan()) else panic("it's short")
  sent = printed_by(firmware, cycle)
  if sent != "4800 14: 0 1 2 10 255: 1 2 1 0 1 10 1 255 1 0 1 0 1 10 1 2" {
    Log.line("the firmware printed {sent}")
    return 1
  }

  race_day = assess(Plan { ..examples.race_day(), table_size: 288 }) else panic("it's short")
  table = printed_by(table_printer, race_day)
  if table == "288 288:" + race_day_cycle.repeat(4) { return 0 }
  Log.line("Race day's table of 288 slots printed as {table}")
  1
}
