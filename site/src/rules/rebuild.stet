// Builds a whole outline from the sensors' needs, for when single steps don't get there.
//
// Each sensor is listed once, so its readings are evenly spaced. The top of the outline has `width`
// turns, and each tier below halves a turn, so a sensor in tier k is sent every width × 2^k slots.
// This is the usual way to solve what's known as pinwheel scheduling. It can miss a tight fit.
import ./outline { Group, Item, group_of, max_levels }
import ./plan { Plan }
import ./radio_table { has_table }
import ./report { assess }
import ./rotation { max_cycle }
import ./sensor { LinkRate, Sensor }

// A wider top is hard to read, so it's only tried for a plan that has that many sensors.
const usual_width = 40

// Returns the plan with a new outline, or none if no width and depth pass every sensor. Its cycle
// fits the table size, unless the plan's doesn't and even the shortest with room is too long.
pub fn rebuilt(plan: Plan) -> Plan? {
  claim if result is some(built) {
    built.link == plan.link
      and built.sensors == plan.sensors
      and built.used_ids == plan.used_ids
      and built.table_size == plan.table_size
      and (if has_table(plan) { has_table(built) })
      and assess(built) is some(report)
      and report.channels.all(channel => channel.passes())
  }

  // An outline that's too long for the table is measured as one cycle, so it could pass just by
  // escaping the table. It's no answer once any outline is known to fit, even one that fails.
  var has_one_fitted = assess(plan)?.can_be_sent() == true
  for (width, deepest) in shapes(max(usual_width, plan.sensors.size)) {
    invariant if has_table(plan) { has_one_fitted }

    turns = tiered(plan, width, deepest) else continue

    var outline = group_of(plan.outline.name, turns).numbered(), count = 0
    name_groups(edit outline, edit count)

    // allow(slow-guard): a plan is small, and the first shape with room is normally the answer.
    built = Plan { ..plan, outline }
    report = assess(built) else continue
    if report.can_be_sent() { has_one_fitted = true }
    if has_one_fitted and not report.can_be_sent() { continue }
    if report.channels.all(channel => channel.passes()) { return built }
  }

  none
}

// Returns each width with each deepest tier, in order of the cycle's length.
fn shapes(widest: Int) -> List<(Int, Int)> {
  var all = List<(Int, Int)>()
  for width in reverse 1..=widest {
    for deepest in 0..max_levels {
      if width << deepest <= max_cycle { all.push((width, deepest)) }
    }
  }

  all.sorted_by(((width, deepest)) => width << deepest)
}

// Works up from the deepest tier, pairing off its items to make groups for the tier above.
fn tiered(plan: Plan, width: Int, deepest: Int) -> List<Item>? {
  periods = plan.sensors.map(sensor => longest_period(sensor, plan.link))
  if periods.any(period => period < width) { return none }

  var items = List<Item>()
  for tier in reverse 0..=deepest {
    members =
      plan.sensors.filter(it => tier_for(longest_period(it, plan.link), width, deepest) == tier)
    items = members.map(sensor => Item.sensor(sensor.id)) + paired(items)
  }

  if items.size > width { return none }
  items + List.filled(width - items.size, Item.idle)
}

// The most slots that evenly spaced readings can be apart, and still meet both needs.
fn longest_period(sensor: Sensor, link: LinkRate) -> Int {
  allowed = sensor.gap_allowed(link)
  if sensor.min_rate == 0 { allowed } else { min(allowed, 10 * link / sensor.min_rate.units) }
}

fn tier_for(period: Int, width: Int, deepest: Int) -> Int {
  var tier = 0
  while tier < deepest and width << (tier + 1) <= period { tier += 1 }
  tier
}

fn paired(items: [Item]) -> List<Item> {
  List.filled_by(items.size.ceil_div(2), pair => {
    turns = alternating(items[2 * pair], items.get(2 * pair + 1) else Item.idle)
    Item.group(group_of("Group", turns))
  })
}

// Two groups of one size that take turns are the same as one longer group, which is easier to read.
fn alternating(first: Item, second: Item) -> List<Item> {
  if first is :group(left) and second is :group(right) and left.entries.size == right.entries.size {
    return List.filled_by(2 * left.entries.size, at => {
      if at % 2 == 0 { left.entries[at / 2].item } else { right.entries[at / 2].item }
    })
  }

  [first, second]
}

fn name_groups(edit group: Group, edit count: Int) {
  for edit entry in group.entries {
    :group(inner) = edit entry.item else continue
    count += 1
    inner.name = "Group {count}"
    name_groups(edit inner, edit count)
  }
}
