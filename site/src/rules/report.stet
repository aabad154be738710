// Compares what each sensor gets from a plan with what it needs.
//
// Here and elsewhere, a cycle is the outline's, and ends when its rotations are all back at their
// starts. The table is what the radio repeats, and `slots` may be either.
import ./fraction { Fraction }
import ./gaps { Gap, Tally }
import ./outline { Group, SensorId }
import ./plan { Plan, is_among, is_listing_only, max_table_size }
import ./radio_table { Sizing, filled, has_table, is_table_of, sizing_of }
import ./rotation { CycleLength, Slot, sender }
import ./sensor { LinkRate, Sensor }

part proofs/report

// `turns` counts the sensor's slots, `share` is its part of the link, and `rate` is in
// readings a second. A sensor that's never sent has no `gap`.
pub data Channel {
  sensor: Sensor,
  turns: Size,
  share: Fraction,
  rate: Fraction,
  gap: Gap?,
  is_rate_met: Bool,
  is_gap_met: Bool,
}

pub fn Channel.passes(self) -> Bool { @is_rate_met and @is_gap_met }

// `slots` are what's measured: the table if there's a size that the cycle fits, and otherwise one
// cycle. `cycle` is one cycle's length. The channels are in the order of the plan's sensors.
pub data Report {
  link: LinkRate,
  cycle: CycleLength,
  sizing: Sizing,
  slots: List<Slot>,
  channels: List<Channel>,
  idle_slots: Size,
}

// Whether the slots can be exported as the transmission table.
pub fn Report.can_be_sent(self) -> Bool { @sizing is not :too_small(_) }

pub fn Report.passing(self) -> Size {
  claim result == @channels.count(channel => channel.is_rate_met and channel.is_gap_met)

  // The page says that all is well just when this is the number of channels.
  claim (result == @channels.size)
    == every channel in @channels { channel.is_rate_met and channel.is_gap_met }

  @channels.count(channel => channel.passes())
}

pub fn Report.idle_share(self) -> Fraction {
  claim result.top * @slots.size == @idle_slots * result.bottom

  Fraction(@idle_slots, @slots.size)
}

pub fn Report.channel(self, id: SensorId) -> read Channel? {
  @channels.first_where(channel => channel.sensor.id == id)
}

// Returns none for an idle slot.
pub fn Report.sensor_in(self, slot: Slot) -> Sensor? {
  if slot is :sensor(id) { @channel(id)?.sensor } else { none }
}

// Returns the channel whose longest gap is the largest part of what it allows.
pub fn Report.tightest(self) -> read Channel? {
  @channels.min_by(channel => match channel.gap {
    some(gap) => channel.sensor.max_gap.units * 1_000_000 / gap.length
    none => 0
  })
}

// Everything in the channel is true of these slots. Needs are in tenths of a hertz and tenths of a
// millisecond, and each comparison is multiplied out so that nothing is rounded.
pub spec fn is_true_of(channel: Channel, slots: [Slot], link: Int) -> Bool {
  Channel { sensor, turns, share, rate, .. } = channel
  turns == slots.count(slot => slot.holds(sensor.id))
    and share.top * slots.size == turns * share.bottom
    and rate.top * slots.size == turns * link * rate.bottom
    and channel.is_rate_met == (turns * link * 10 >= sensor.min_rate.units * slots.size)
    and match channel.gap {
      none => not slots.has(:sensor(sensor.id)) and not channel.is_gap_met
      some(gap) => gaps.is_gap(slots, sensor.id, gap)
        and gaps.always_comes_within(slots, sensor.id, gap.length)
        and channel.is_gap_met == (gap.length * 10_000 <= sensor.max_gap.units * link)
    }
}

// Repeating these slots gives the sensor its rate, and never keeps it waiting too long.
pub spec fn is_served(sensor: Sensor, slots: [Slot], link: LinkRate) -> Bool {
  slots.count(slot => slot.holds(sensor.id)) * link * 10 >= sensor.min_rate.units * slots.size
    and gaps.always_comes_within(slots, sensor.id, sensor.max_gap.units * link / 10_000)
}

// Measures just one sensor, so that the search for advice can drop most ideas early. Every figure
// that's shown comes from `assess`.
pub fn measure(sensor: Sensor, slots: [Slot], link: LinkRate) -> Channel {
  require 1 <= slots.size <= max_table_size
  claim result.sensor == sensor and is_true_of(result, slots, link)

  channel_of(sensor, gaps.tallies(slots)[sensor.id], slots, link)
}

fn channel_of(sensor: Sensor, tally: Tally?, slots: [Slot], link: LinkRate) -> Channel {
  require 1 <= slots.size <= max_table_size
  proved require gaps.is_tally_of(tally, slots, sensor.id, slots.size)
  claim result.sensor == sensor and is_true_of(result, slots, link)

  if tally is some(found) {
    proof gaps.no_wait_is_longer(found, slots, sensor.id)
  }

  turns = tally?.turns else 0
  gap = tally?.longest_gap(slots.size)
  Channel {
    sensor,
    turns,
    share: Fraction(turns, slots.size),
    rate: Fraction(turns * link, slots.size),
    gap,
    is_rate_met: turns >= sensor.turns_needed(link, u16(slots.size)),
    is_gap_met: gap is some(longest) and longest.length <= sensor.gap_allowed(link),
  }
}

// Measures what the radio would send. Returns none if the outline's cycle is too long to unroll.
pub fn assess(plan: Plan) -> Report? {
  claim (result is none) == (rotation.unroll(plan.outline) is none)
  claim if result is some(report) and rotation.unroll(plan.outline) is some(cycle) {
    report.cycle == cycle.size
      and report.can_be_sent() == has_table(plan)
      and if plan.table_size is some(size) and cycle.size <= size {
        report.slots.size == size
          and every at, slot in report.slots { slot == cycle[at % cycle.size] }
      } else {
        report.slots == cycle
      }
  }

  claim if result is some(report) {
    report.link == plan.link
      and report.channels.size == plan.sensors.size
      and every at, channel in report.channels {
        channel.sensor == plan.sensors[at] and is_true_of(channel, report.slots, plan.link)
      }
  }

  // The sensors' shares and the idle share fill the link exactly.
  claim if result is some(report) {
    report.channels.sum(channel => Int(channel.turns)) + report.idle_slots == report.slots.size
      and report.idle_slots == report.slots.count(slot => slot is :idle)
  }

  unrolled = try rotation.unroll(plan.outline)
  cycle = CycleLength(unrolled.size)
  sizing = sizing_of(cycle, plan.table_size)
  slots = filled(unrolled, sizing)
  tallies = gaps.tallies(slots)
  channels = plan.sensors.map(sensor => channel_of(sensor, tallies[sensor.id], slots, plan.link))
  idle_slots = slots.count(slot => slot is :idle)
  prove every at in 0..slots.size { is_known(slots[at], plan.sensors) } by {
    sends_known_sensors(plan.outline, plan.sensors, at)
  }

  proof turns_add_up(slots, plan.sensors, channels)
  Report { link: plan.link, cycle, sizing, slots, channels, idle_slots }
}

// The main rule: a sensor passes just when it has enough readings, and none is followed by too long
// a gap.
pub proof fn passing_takes_both(plan: Plan) {
  claim if assess(plan) is some(report) {
    every channel in report.channels {
      channel.passes() == is_served(channel.sensor, report.slots, plan.link)
    }
  }

  if assess(plan) is some(report) {
    prove every channel in report.channels {
      channel.passes() == is_served(channel.sensor, report.slots, plan.link)
    } by {
      passes_when_served(channel, report.slots, plan.link)
    }
  }
}

// The page's figures all come from `assess`, and so do those of a suggestion, a rebuild, a preview
// and the offered speed. They're the table's, and a sensor that passes gets both its needs from it.
pub proof fn what_is_shown_is_true_of_the_table(plan: Plan, table: [Slot]) {
  require is_table_of(table, plan)
  claim assess(plan) is some(shown) and every channel in shown.channels {
    is_true_of(channel, table, plan.link)
      and if channel.passes() { is_served(channel.sensor, table, plan.link) }
  }
}

// One harm is a radio that sends something other than what was planned. It follows the rotating
// groups to the table's end, and forever if the table is a whole number of cycles.
pub proof fn the_radio_follows_the_outline(plan: Plan, turn: Size) {
  claim if assess(plan) is some(report)
      and (turn < report.slots.size or report.slots.size % report.cycle == 0) {
    report.slots[turn % report.slots.size] == sender(plan.outline, turn)
  }
}

// The other is a sensor that's shown as passing, but that goes quiet for longer than it can bear as
// the radio repeats the table.
pub proof fn a_passing_sensor_is_never_late(plan: Plan, index: Size, now: u32) {
  require index < plan.sensors.size
  claim if assess(plan) is some(report) and report.channels[index].passes() {
    any wait in 1..=report.slots.size {
      wait * 10_000 <= plan.sensors[index].max_gap.units * plan.link
        and report.slots[(now + wait) % report.slots.size] == :sensor(plan.sensors[index].id)
    }
  }

  if assess(plan) is some(report) and report.channels[index].gap is some(gap) {
    comes_round(report.slots, plan.sensors[index].id, gap.length, now)
  }
}
