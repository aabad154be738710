// Compares what each sensor gets from a plan with what it needs.
//
// Here and elsewhere, a cycle is the outline's, and ends when its rotations are all back at their
// starts. The table is what the radio repeats, and `slots` may be either.
import ./fraction { Fraction }
import ./gaps { Gap, Tally }
import ./outline { Group, SensorId }
import ./plan { Plan, is_among, is_listing_only, max_table_size }
import ./radio_table { Sizing, filled, has_table, sizing_of }
import ./rotation { CycleLength, Slot, max_cycle }
import ./sensor { LinkRate, Sensor }

// `turns` counts the sensor's slots, `share` is its part of the link, and `rate` is in
// readings a second. A sensor that's never sent has no `gap`.
pub data Channel {
  sensor: Sensor,
  turns: Size,
  share: Fraction,
  rate: Fraction,
  gap: Gap?,
  is_rate_met: Bool,
  is_gap_met: Bool,
}

pub fn Channel.passes(self) -> Bool { @is_rate_met and @is_gap_met }

// `slots` are what's measured: the table if there's a size that the cycle fits, and otherwise one
// cycle. `cycle` is one cycle's length. The channels are in the order of the plan's sensors.
pub data Report {
  link: LinkRate,
  cycle: CycleLength,
  sizing: Sizing,
  slots: List<Slot>,
  channels: List<Channel>,
  idle_slots: Size,
}

// Whether the slots can be exported as the transmission table.
pub fn Report.can_be_sent(self) -> Bool { @sizing is not :too_small(_) }

pub fn Report.passing(self) -> Size {
  claim result == @channels.count(channel => channel.is_rate_met and channel.is_gap_met)

  // The page says that all is well just when this is the number of channels.
  claim (result == @channels.size)
    == every channel in @channels { channel.is_rate_met and channel.is_gap_met }

  @channels.count(channel => channel.passes())
}

pub fn Report.idle_share(self) -> Fraction {
  claim result.top * @slots.size == @idle_slots * result.bottom

  Fraction(@idle_slots, @slots.size)
}

pub fn Report.channel(self, id: SensorId) -> read Channel? {
  @channels.first_where(channel => channel.sensor.id == id)
}

// Returns none for an idle slot.
pub fn Report.sensor_in(self, slot: Slot) -> Sensor? {
  if slot is :sensor(id) { @channel(id)?.sensor } else { none }
}

// Returns the channel whose longest gap is the largest part of what it allows.
pub fn Report.tightest(self) -> read Channel? {
  @channels.min_by(channel => match channel.gap {
    some(gap) => channel.sensor.max_gap.units * 1_000_000 / gap.length
    none => 0
  })
}

// Everything in the channel is true of these slots. Needs are in tenths of a hertz and tenths of a
// millisecond, and each comparison is multiplied out so that nothing is rounded.
pub spec fn is_true_of(channel: Channel, slots: [Slot], link: Int) -> Bool {
  Channel { sensor, turns, share, rate, .. } = channel
  turns == slots.count(slot => slot.holds(sensor.id))
    and share.top * slots.size == turns * share.bottom
    and rate.top * slots.size == turns * link * rate.bottom
    and channel.is_rate_met == (turns * link * 10 >= sensor.min_rate.units * slots.size)
    and match channel.gap {
      none => not slots.has(:sensor(sensor.id)) and not channel.is_gap_met
      some(gap) => gaps.is_gap(slots, sensor.id, gap)
        and gaps.always_comes_within(slots, sensor.id, gap.length)
        and channel.is_gap_met == (gap.length * 10_000 <= sensor.max_gap.units * link)
    }
}

pub fn measure(sensor: Sensor, slots: [Slot], link: LinkRate) -> Channel {
  require 1 <= slots.size <= max_table_size
  claim result.sensor == sensor and is_true_of(result, slots, link)

  channel_of(sensor, gaps.tallies(slots)[sensor.id], slots, link)
}

fn channel_of(sensor: Sensor, tally: Tally?, slots: [Slot], link: LinkRate) -> Channel {
  require 1 <= slots.size <= max_table_size
  proved require gaps.is_tally_of(tally, slots, sensor.id, slots.size)
  claim result.sensor == sensor and is_true_of(result, slots, link)

  if tally is some(found) {
    proof gaps.no_wait_is_longer(found, slots, sensor.id)
  }

  turns = tally?.turns else 0
  gap = tally?.longest_gap(slots.size)
  Channel {
    sensor,
    turns,
    share: Fraction(turns, slots.size),
    rate: Fraction(turns * link, slots.size),
    gap,
    is_rate_met: turns >= sensor.turns_needed(link, u16(slots.size)),
    is_gap_met: gap is some(longest) and longest.length <= sensor.gap_allowed(link),
  }
}

// Measures what the radio would send. Returns none if the outline's cycle is too long to unroll.
pub fn assess(plan: Plan) -> Report? {
  claim (result is none) == (rotation.unroll(plan.outline) is none)
  claim if result is some(report) and rotation.unroll(plan.outline) is some(cycle) {
    report.cycle == cycle.size
      and report.can_be_sent() == has_table(plan)
      and if plan.table_size is some(size) and cycle.size <= size {
        report.slots.size == size
          and every at, slot in report.slots { slot == cycle[at % cycle.size] }
      } else {
        report.slots == cycle
      }
  }

  claim if result is some(report) {
    report.link == plan.link
      and report.channels.size == plan.sensors.size
      and every at, channel in report.channels {
        channel.sensor == plan.sensors[at] and is_true_of(channel, report.slots, plan.link)
      }
  }

  // The sensors' shares and the idle share fill the link exactly.
  claim if result is some(report) {
    report.channels.sum(channel => Int(channel.turns)) + report.idle_slots == report.slots.size
      and report.idle_slots == report.slots.count(slot => slot is :idle)
  }

  unrolled = try rotation.unroll(plan.outline)
  cycle = CycleLength(unrolled.size)
  sizing = sizing_of(cycle, plan.table_size)
  slots = filled(unrolled, sizing)
  tallies = gaps.tallies(slots)
  channels = plan.sensors.map(sensor => channel_of(sensor, tallies[sensor.id], slots, plan.link))
  idle_slots = slots.count(slot => slot is :idle)
  prove every at in 0..slots.size { is_known(slots[at], plan.sensors) } by {
    sends_known_sensors(plan.outline, plan.sensors, at)
  }

  proof turns_add_up(slots, plan.sensors, channels)
  Report { link: plan.link, cycle, sizing, slots, channels, idle_slots }
}

// The rest of this file is proof.

pub spec fn is_known(slot: Slot, sensors: [Sensor]) -> Bool {
  if slot is :sensor(id) { is_among(id, sensors) } else { true }
}

pub proof fn sends_known_sensors(group: Group, sensors: [Sensor], turn: Size) {
  require is_listing_only(group, sensors)
  claim is_known(rotation.sender(group, turn), sensors)

  size = group.entries.size
  if size > 0 and group.entries[turn % size].item is :group(inner) {
    sends_known_sensors(inner, sensors, turn / size)
  }
}

// No slot is counted for two sensors, since their ids differ.
proof fn turns_add_up(slots: [Slot], sensors: [Sensor], channels: [Channel]) {
  require channels.size == sensors.size
  require every later in 0..sensors.size {
    every earlier in 0..later { sensors[earlier].id != sensors[later].id }
  }

  require every at, channel in channels {
    channel.turns == slots.count(slot => slot.holds(sensors[at].id))
  }

  claim channels.sum(channel => Int(channel.turns)) + slots.count(slot => slot is :idle)
    == slots.count(slot => is_known(slot, sensors))

  if sensors.size > 0 {
    last = sensors.size - 1
    turns_add_up(slots, sensors[..last], channels[..last])
  }
}

// A sensor passes just when it has enough readings, and none is followed by too long a gap.
pub proof fn passing_takes_both(sensor: Sensor, slots: [Slot], link: LinkRate) {
  require 1 <= slots.size <= max_table_size
  claim measure(sensor, slots, link).passes()
    == (slots.count(slot => slot.holds(sensor.id)) * link * 10 >= sensor.min_rate.units * slots.size
      and measure(sensor, slots, link).gap is some(gap)
      and gap.length * 10_000 <= sensor.max_gap.units * link)
}

// The harm that all this guards against: a sensor that's shown as passing goes quiet for longer
// than it can bear. This is about the rotating groups themselves, at any moment, in any cycle. A
// table that cuts its last cycle short doesn't follow them, and radio_table.stet covers that.
pub proof fn a_passing_sensor_is_never_late(plan: Plan, index: Size, now: u32) {
  require index < plan.sensors.size
  claim if assess(plan) is some(report)
      and report.slots.size % report.cycle == 0
      and report.channels[index].passes() {
    any wait in 1..=max_cycle {
      wait * 10_000 <= plan.sensors[index].max_gap.units * plan.link
        and rotation.sender(plan.outline, now + wait) == :sensor(plan.sensors[index].id)
    }
  }

  if assess(plan) is some(report)
      and report.slots.size % report.cycle == 0
      and report.channels[index].gap is some(gap) {
    comes_on_the_link(plan.outline, report.slots, plan.sensors[index].id, gap.length, now)
  }
}

proof fn comes_on_the_link(outline: Group, slots: [Slot], id: SensorId, limit: Int, now: u32) {
  require 1 <= limit <= slots.size <= max_cycle, gaps.always_comes_within(slots, id, limit)
  require every turn: Size { slots[turn % slots.size] == rotation.sender(outline, turn) }
  claim any wait in 1..=limit { rotation.sender(outline, now + wait) == :sensor(id) }

  from = now % slots.size
  prove every at in from + 1..=from + limit {
    if gaps.is_sent(slots, id, at) { rotation.sender(outline, now + (at - from)) == :sensor(id) }
  }
}
