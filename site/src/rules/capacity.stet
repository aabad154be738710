// Whether the link is fast enough at all, and how fast it would have to be.
import ./plan { Plan }
import ./report { Report }
import ./sensor { LinkRate }

const whole_link = 1_000_000

// If the needs add up to more than the link has, no outline can meet them. Each sensor's least
// share is rounded down, so this is never true by mistake.
pub fn is_overloaded(plan: Plan) -> Bool {
  var demand = 0
  for sensor in plan.sensors {
    allowed = sensor.gap_allowed(plan.link)
    if allowed == 0 { return true }
    demand += max(whole_link / allowed, whole_link * sensor.min_rate.units / (10 * plan.link))
  }

  demand > whole_link
}

// Returns the slowest link on which every sensor would pass with the outline as it is. It's none if
// a sensor is never sent, or if no link is that fast.
pub fn slowest_passing_link(report: Report) -> LinkRate? {
  var link = 1
  for channel in report.channels {
    gap = try channel.gap
    for_rate = (channel.sensor.min_rate.units * report.slots.size).ceil_div(10 * channel.turns)
    for_gap = (gap.length * 10_000).ceil_div(channel.sensor.max_gap.units)
    link = max(link, max(for_rate, for_gap))
  }

  LinkRate.of(link)
}
