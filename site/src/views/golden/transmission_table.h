/* Send telemetry_table[n % TELEMETRY_CYCLE_LENGTH] in slot n, counting from 0. */
#pragma once

#define TELEMETRY_SLOTS_PER_SECOND 500
#define TELEMETRY_CYCLE_LENGTH 72

enum telemetry_channel {
  TELEMETRY_IDLE = 0,
  TELEMETRY_1_FRONT_SUSPENSION = 1,
  TELEMETRY_2_REAR_SUSPENSION = 2,
  TELEMETRY_3_BRAKE_PRESSURE = 3,
  TELEMETRY_4_STEERING_ANGLE = 4,
  TELEMETRY_5_THROTTLE = 5,
  TELEMETRY_6_ENGINE_SPEED = 6,
  TELEMETRY_7_GEAR = 7,
  TELEMETRY_8_TYRE_PRESSURE = 8,
  TELEMETRY_9_OIL_PRESSURE = 9,
  TELEMETRY_10_OIL_TEMPERATURE = 10,
  TELEMETRY_11_FUEL_LEVEL = 11,
};

static const unsigned char telemetry_table[TELEMETRY_CYCLE_LENGTH] = {
   2,  1,  2,  3,  1,  6,  2,  1,  2,  3,  1,  9,
   2,  1,  2,  4,  1,  7,  2,  1,  2,  5,  1,  8,
   2,  1,  2,  3,  1,  6,  2,  1,  2,  3,  1, 10,
   2,  1,  2,  4,  1,  7,  2,  1,  2,  5,  1,  0,
   2,  1,  2,  3,  1,  6,  2,  1,  2,  3,  1, 11,
   2,  1,  2,  4,  1,  7,  2,  1,  2,  5,  1,  0,
};
