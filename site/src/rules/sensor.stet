// A sensor, and what it needs from the link.
import json { Json }
import ./fraction { Fraction, Rounding, is_rounded }
import ./outline { Name, SensorId }

pub type LinkRate = Int where 1 <= it <= 100_000, "Use a whole number from 1 to 100,000."

pub type Tenths = Decimal(1)
pub type Hertz = Tenths where 0 <= it <= 100_000, "Use a rate from 0 to 100,000 Hz."
pub type Milliseconds = Tenths where 0.1 <= it <= 600_000, "Use a gap from 0.1 to 600,000 ms."
pub type Hue = Int where 0 <= it < 360

pub data Sensor { key id: SensorId, name: Name, hue: Hue, min_rate: Hertz, max_gap: Milliseconds }
Sensor is Json

// The number that an export gives the sensor with this id.
pub fn channel_of_id(id: SensorId) -> Int { id + 1 }

pub fn Sensor.channel(self) -> Int { channel_of_id(@id) }

// Steps of the golden angle keep new sensors' colors far apart.
pub fn hue_for(id: SensorId) -> Hue { Hue((190 + id * 137) % 360) }

// Reads a channel's number, and returns the id of the sensor that would have it.
pub fn id_of_channel(typed: Str) -> SensorId? { SensorId.of((try typed.parse_digits(10)) - 1) }

expect id_of_channel("1") == 0 and id_of_channel("255") == 254
expect id_of_channel(each("0", "256", "-1", "7.5", "", "9".repeat(30))) is none

// The fewest slots that meet the sensor's rate, out of every `slot_count` that are sent.
pub fn Sensor.turns_needed(self, link: LinkRate, slot_count: u16) -> Size {
  (@min_rate.units * slot_count).ceil_div(10 * link)
}

// The longest gap that the sensor can bear, in whole slots. It's 0 if one slot takes too long.
pub fn Sensor.gap_allowed(self, link: LinkRate) -> Size { @max_gap.units * link / 10_000 }

// Writes how long this many slots take.
pub fn milliseconds(slots: Size, link: LinkRate, rounding: Rounding) -> Text {
  claim is_rounded(result, slots * 1000, link, rounding)

  Fraction(slots * 1000, link).decimal(rounding)
}

// Writes a need without a trailing ".0".
pub fn written(amount: Tenths) -> Text {
  claim is_rounded(result, amount.units, 10, :down)

  Fraction(amount.units, 10).decimal(:down)
}

expect written(12) == "12" and written(0.5) == "0.5"
