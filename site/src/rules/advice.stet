// Tries ideas by unrolling the outlines that they'd give, and keeps those that help and do no harm.
import ./edits
import ./ideas { Family, Idea, Kind }
import ./outline { Group, SensorId }
import ./plan { Plan }
import ./radio_table { Sizing, filled, has_table, sizing_of }
import ./report { Channel, Report, assess }
import ./rotation { CycleLength }

// The idea is meant for `sensor`. Taking it gives `plan`, whose report is `outcome`.
pub data Advice { idea: Idea, sensor: SensorId, plan: Plan, outcome: Report }

// The search runs after every change, so its work is limited. This is roughly in slots unrolled.
// Once it's all spent, each failing sensor that's left is still tried in one idle slot.
// A larger plan has more ideas, each of which costs more to try.
fn effort_per_sensor(scale: Int) -> Int { 500_000 * scale * scale / (usual_scale * usual_scale) }
fn effort_in_all(scale: Int) -> Int { 2_000_000 * scale / usual_scale }

// A plan's scale is its number of sensors, or a sixth of its entries, but no less than this.
const usual_scale = 40
const max_sensors_advised = 4

// Advice doesn't lengthen a cycle beyond this, since a long table is hard to check and to store.
const comfortable_cycle = 1000

// Returns each sensor's best advice of each kind. It's about the sensors that fail, the worst
// first, and only once they all pass is it about tidying up.
pub fn advise(plan: Plan, report: Report) -> List<Advice> {
  claim every advice in result { is_sound(advice, plan, report) }

  failing = report.channels.filter(channel => not channel.passes())
  if failing.is_empty() {
    search(plan, report, report.channels.sorted_by(channel => -channel.turns))
  } else {
    search(plan, report, failing.sorted_by(channel => -shortfall(channel, report)))
  }
}

// Advice makes just the edit that it names, and tells the truth about what follows. It doesn't
// lengthen a cycle past 1,000 slots or past a table that it fits, fail a sensor that passes, or set
// one further back.
spec fn is_sound(advice: Advice, plan: Plan, report: Report) -> Bool {
  advice.plan.link == plan.link
    and advice.plan.sensors == plan.sensors
    and advice.plan.used_ids == plan.used_ids
    and advice.plan.table_size == plan.table_size
    and edits.edited(plan.outline, advice.idea.change) == advice.plan.outline
    and assess(advice.plan) == advice.outcome
    and advice.outcome.cycle <= max(report.cycle, 1000)
    and (if report.can_be_sent() { has_table(advice.plan) })
    and advice.outcome.channels.size == report.channels.size
    and every at, channel in report.channels {
      (if channel.passes() { advice.outcome.channels[at].passes() })
        and is_no_further(advice.outcome.channels[at], channel)
    }
}

// A need that's unmet now was unmet before, and by at least as much.
spec fn is_no_further(now: Channel, was: Channel) -> Bool {
  (if not now.is_rate_met {
    not was.is_rate_met and now.rate.top * was.rate.bottom >= was.rate.top * now.rate.bottom
  })
    and if not now.is_gap_met {
      not was.is_gap_met
        and if was.gap is some(earlier) { now.gap is some(gap) and gap.length <= earlier.length }
    }
}

fn search(plan: Plan, report: Report, channels: [Channel]) -> List<Advice> {
  claim every advice in result { is_sound(advice, plan, report) }

  var firsts = List<Advice>(), others = List<Advice>(), effort = 0
  for channel in channels {
    invariant every advice in firsts { is_sound(advice, plan, report) }
    invariant every advice in others { is_sound(advice, plan, report) }

    if firsts.size == max_sensors_advised { break }
    found = advise_on(channel, plan, report, edit effort)
    firsts.push(found.first() else continue)
    others.extend(found[1..])
  }

  firsts.sort_by(advice => -advice.outcome.passing())
  firsts + others
}

// Returns the best of each kind, with the best of all first.
fn advise_on(channel: Channel, plan: Plan, report: Report, edit effort: Int) -> List<Advice> {
  claim every advice in result { is_sound(advice, plan, report) }

  (id, listings) = (channel.sensor.id, plan.outline.listings())
  scale = max(usual_scale, max(plan.sensors.size, listings.size / 6))
  is_spent = effort > effort_in_all(scale)
  limit = if is_spent { 0 } else { effort + effort_per_sensor(scale) }
  families: List<Family> = match (channel.passes(), is_spent) {
    (true, false) => ideas.to_tidy(id, listings)
    (true, true) => []
    (false, false) => ideas.to_help(id, channel.is_gap_met, listings)
    (false, true) => [ideas.from_idle(id, listings)]
  }

  var best = List<Advice>()
  for family in families {
    invariant every kept in best { is_sound(kept, plan, report) }

    for tried, idea in family {
      if tried > 0 and effort > limit { break }
      trial = try_out(idea, channel, plan, report)
      effort += effort_of(trial, plan, listings.size)
      :kept(advice) = take trial else continue
      match best.find_where(other => other.idea.kind == idea.kind) {
        some(at) => if cost(advice, report) < cost(best[at], report) { best[at] = advice }
        none => best.push(advice)
      }
    }
  }

  best.sorted_by(advice => cost(advice, report))
}

// How far an idea got. `cycle` is the length of the cycle that it gives.
type Trial = ruled_out | no_help(cycle: CycleLength) | harmful(cycle: CycleLength) | kept(Advice)

fn try_out(idea: Idea, channel: Channel, plan: Plan, before: Report) -> Trial {
  claim if result is :kept(advice) { is_sound(advice, plan, before) }

  outline = edits.edited(plan.outline, idea.change) else return :ruled_out
  cycle = rotation.cycle_length(outline) else return :ruled_out
  if cycle > max(before.cycle, comfortable_cycle) { return :ruled_out }
  sizing = sizing_of(cycle, plan.table_size)
  if sizing is :too_small(_) and before.can_be_sent() { return :ruled_out }

  // Most ideas don't even help their own sensor, which is quick to find out.
  if not helps(outline, sizing, idea.kind, channel, before) { return :no_help(cycle) }

  // allow(slow-guard): checking a plan is quick beside unrolling it.
  changed = Plan { ..plan, outline }
  outcome = assess(changed) else panic("its cycle is short enough")
  if not is_harmless(before, outcome) { return :harmful(cycle) }
  if channel.passes() and idea.kind is :spacing and gaps_lengthened(before, outcome) > 0 {
    return :harmful(cycle)
  }

  :kept(Advice { idea, sensor: channel.sensor.id, plan: changed, outcome })
}

// These weights are rough, but they settle which ideas the search reaches, so changing one changes
// the suggestions. Any edit copies, renumbers and checks every entry of the outline.
const effort_per_entry = 10

// The rest of a table is only copied from the cycle, which is quicker than unrolling.
const copies_per_effort = 8

// Each sensor was once measured by its own scan of the cycle, at a quarter of the cost of
// unrolling. One scan now does for them all, so this overcharges a plan that has many.
const scans_per_effort = 4

fn effort_of(trial: Trial, plan: Plan, entries: Size) -> Int {
  effort_per_entry * entries + match trial {
    :ruled_out => 0
    :no_help(cycle) => effort_to_unroll(cycle, plan)
    :harmful(cycle) => effort_to_unroll(cycle, plan) + effort_to_assess(cycle, plan)
    :kept(Advice { outcome, .. }) =>
      effort_to_unroll(outcome.cycle, plan) + effort_to_assess(outcome.cycle, plan)
  }
}

fn effort_to_unroll(cycle: CycleLength, plan: Plan) -> Int {
  :fits(size) = sizing_of(cycle, plan.table_size) else return cycle
  cycle + (size - cycle) / copies_per_effort
}

fn effort_to_assess(cycle: CycleLength, plan: Plan) -> Int {
  effort_to_unroll(cycle, plan) + cycle * (plan.sensors.size / scans_per_effort)
}

fn helps(outline: Group, sizing: Sizing, kind: Kind, channel: Channel, before: Report) -> Bool {
  cycle = rotation.unroll(outline) else return false
  after = report.measure(channel.sensor, filled(cycle, sizing), before.link)
  if not channel.passes() { return shortfall(after, before) < shortfall(channel, before) }

  // A demotion always frees some of the link, so it only has to leave the sensor passing.
  after.passes() and (kind is :demotion or gap_length(after) < gap_length(channel))
}

// No sensor ends up further from either of its needs. `shortfall` can't tell, since it's rounded.
fn is_harmless(before: Report, after: Report) -> Bool {
  claim result
    == (after.channels.size == before.channels.size
      and every at, was in before.channels { is_no_further(after.channels[at], was) })

  if after.channels.size != before.channels.size { return false }
  for at, was in before.channels {
    now = after.channels[at]
    if not now.is_rate_met and (was.is_rate_met or now.rate.is_below(was.rate)) { return false }
    if not now.is_gap_met and (was.is_gap_met or gap_length(now) > gap_length(was)) { return false }
  }

  true
}

fn gaps_lengthened(before: Report, after: Report) -> Int {
  var count = 0
  for at, channel in before.channels {
    if gap_length(after.channels[at]) > gap_length(channel) { count += 1 }
  }

  count
}

fn gap_length(channel: Channel) -> Int { channel.gap?.length else Int.max_value() }

// A sensor that's sent lacks at most 1,000 of each need. One that isn't has to count as worse, so
// that it's advised first, and so that giving it any slot at all is a help.
const never_sent_shortfall = 3000

// How much of the rate and of the gap's need is unmet, in thousandths of each. It's 0 for a pass.
fn shortfall(channel: Channel, report: Report) -> Int {
  Channel { sensor, rate, .. } = channel
  gap = channel.gap else return never_sent_shortfall
  var unmet = 0
  if not channel.is_rate_met {
    unmet += 1000 - 10_000 * rate.top / (sensor.min_rate.units * rate.bottom)
  }

  if not channel.is_gap_met {
    unmet += 1000 - sensor.max_gap.units * report.link / (10 * gap.length)
  }

  unmet
}

// The lowest cost has the most sensors passing, then the least unmet, then the fewest sensors
// slowed down, and then the shortest cycle.
fn cost(advice: Advice, before: Report) -> (Int, Int, Int, Int) {
  after = advice.outcome
  unmet = after.channels.sum(channel => shortfall(channel, after))
  (-after.passing(), unmet, gaps_lengthened(before, after), after.cycle)
}
