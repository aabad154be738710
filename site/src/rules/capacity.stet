// Whether the link is fast enough at all, and how fast it would have to be.
import ./gaps { always_comes_within, is_sent }
import ./outline { SensorId }
import ./plan { Plan, is_among }
import ./report { Channel, Report, assess, is_served }
import ./rotation { Slot }
import ./sensor { LinkRate, Sensor }

part proofs/capacity

const whole_link = 1_000_000

// If the needs add up to more than the link has, no outline can meet them. Each sensor's least
// share is rounded down, so this is never true by mistake.
pub fn is_overloaded(plan: Plan) -> Bool {
  claim result
    == (plan.sensors.any(sensor => sensor.gap_allowed(plan.link) == 0)
      or plan.sensors.sum(sensor => least_share(sensor, plan.link)) > whole_link)

  var demand = 0
  for at, sensor in plan.sensors {
    invariant demand == plan.sensors[..at].sum(done => least_share(done, plan.link))

    allowed = sensor.gap_allowed(plan.link)
    if allowed == 0 { return true }
    demand += max(whole_link / allowed, whole_link * sensor.min_rate.units / (10 * plan.link))
  }

  demand > whole_link
}

spec fn least_share(sensor: Sensor, link: LinkRate) -> Int {
  max(
    whole_link / max(sensor.gap_allowed(link), 1),
    whole_link * sensor.min_rate.units / (10 * link),
  )
}

// The harm is that an engineer gives up on needs that could be met. This is about any repeating
// sequence at all, even one that's too long to unroll or that no outline would give.
pub proof fn no_sequence_fits_an_overloaded_link(plan: Plan, slots: [Slot]) {
  require slots.size > 0, is_overloaded(plan)
  claim any sensor in plan.sensors { not is_served(sensor, slots, plan.link) }

  if every sensor in plan.sensors { is_served(sensor, slots, plan.link) } {
    shares_fit(plan.sensors, slots, plan.link)
  }
}

// So whatever outline is tried, the page shows a sensor that fails.
pub proof fn no_outline_passes_an_overloaded_link(plan: Plan, tried: Plan) {
  require is_overloaded(plan), tried.link == plan.link, tried.sensors == plan.sensors
  claim if assess(tried) is some(report) { not report.channels.all(channel => channel.passes()) }

  if assess(tried) is some(report) {
    no_sequence_fits_an_overloaded_link(plan, report.slots)
    prove every at, channel in report.channels {
      if channel.passes() { is_served(plan.sensors[at], report.slots, plan.link) }
    }
  }
}

// Returns the slowest link on which every sensor would pass with the slots as they are. It's none
// if a sensor is never sent, or if no link is that fast.
pub fn slowest_passing_link(report: Report) -> LinkRate? {
  claim every speed: LinkRate {
    (result is some(slowest) and speed >= slowest)
      == every channel in report.channels { would_pass(channel, report.slots.size, speed) }
  }

  var link = 1
  for at, channel in report.channels {
    invariant every speed: LinkRate {
      (speed >= link)
        == every done in report.channels[..at] { would_pass(done, report.slots.size, speed) }
    }

    gap = try channel.gap
    for_rate = (channel.sensor.min_rate.units * report.slots.size).ceil_div(10 * channel.turns)
    for_gap = (gap.length * 10_000).ceil_div(channel.sensor.max_gap.units)
    link = max(link, max(for_rate, for_gap))
  }

  LinkRate.of(link)
}

spec fn would_pass(channel: Channel, slot_count: Int, link: Int) -> Bool {
  channel.turns * link * 10 >= channel.sensor.min_rate.units * slot_count
    and channel.gap is some(gap)
    and gap.length * 10_000 <= channel.sensor.max_gap.units * link
}

// Every sensor passes at the speed that's offered and at any above it, but not at one below. If
// none is offered, no speed would do.
pub proof fn the_offered_link_is_the_slowest_that_passes(plan: Plan, tried: Plan) {
  require tried.sensors == plan.sensors, tried.outline == plan.outline
  require tried.table_size == plan.table_size
  claim if assess(plan) is some(report) and slowest_passing_link(report) returns offer {
    assess(tried) is some(outcome)
      and outcome.channels.all(channel => channel.passes())
        == (offer is some(offered) and tried.link >= offered)
  }

  if assess(plan) is some(report) and assess(tried) is some(outcome) {
    prove outcome.slots == report.slots
    prove every at, channel in report.channels {
      outcome.channels[at].passes() == would_pass(channel, report.slots.size, tried.link)
    }
  }
}
