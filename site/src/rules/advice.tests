import ./examples
import ./fraction { Fraction }
import ./helpers {
  Stroke, outline_from, outline_of, outline_with, plan_of, text_of, whole_car_needs,
}
import ./outline { Item }
import ./rebuild
import ./sensor { Hertz, Milliseconds, Sensor }
import ./sensor_edits { with_sensor }

fn advice_for(plan: Plan) -> List<Advice> { advise(plan, assess(plan) else panic("it's short")) }

// Gives each suggestion's kind, and the outline that it leads to.
fn suggested(outline: Str, needs: [(Hertz, Milliseconds)]) -> List<Text> {
  advice_for(plan_of(outline_of(outline), needs))
    .map(advice => "{advice.idea.kind.name} {text_of(advice.plan.outline)}")
}

test "bunched listings are spaced out" {
  expect suggested("aabc", [(500, 2), (250, 4), (250, 4)]) == ["spacing caba"]
  expect suggested("aaaabbcc", [(500, 2), (250, 8), (250, 8)])[0] == "spacing abacabac"
}

test "a starved sensor is promoted past one that has turns to spare" {
  expect suggested("a(bc)", [(250, 4), (500, 2), (250, 4)])
    == ["promotion b(ac)", "demotion (ab)(bc)"]
}

test "a sensor with turns to spare is demoted to make room for one that's never sent" {
  expect suggested("ab", [(500, 2), (250, 4), (250, 4)]) == ["demotion a(bc)"]
}

test "once everything passes, spare turns are offered back as idle slots" {
  expect suggested("ab", [(500, 2), (250, 4)]) == ["demotion a(b-)"]
}

test "nothing is tidied while a sensor fails that no step can help" {
  expect suggested("ab", [(1, 1000), (0, 0.5)]).all(step => not step.contains("-"))
  expect suggested("a", [(0, 0.5)]).is_empty()
}

test "there's no advice when every change would hurt" {
  expect suggested("ab", [(500, 2), (500, 2)]).is_empty()
  expect suggested("ab", [(500, 2), (500, 2), (1, 1000)]).is_empty()
  expect suggested("", []).is_empty()
}

// Listing b again would cut a from 250 Hz to 200, which is under a thousandth of what it needs.
test "a sensor that's far from its needs isn't set further back for another's sake" {
  expect not suggested("abcb", [(100_000, 1000), (600, 2), (1, 100)]).has("promotion abcbb")
  expect suggested("abcb", [(200, 1000), (600, 2), (1, 100)]).has("promotion abcbb")
}

test "a long cycle still gets advice, but none that lengthens it" {
  plan = plan_of(outline_of("(aaaaaaa)(aaaaaaaaaaa)(aaaaaaaaaaaaa)"), [(1, 1000), (1, 1000)])
  lengths = advice_for(plan).map(advice => advice.outcome.slots.size)
  expect not lengths.is_empty() and lengths.all(length => length <= 3003)
}

// Sensor a has 21 of the 42 slots, and needs one more.
test "a sensor that's listed many times is still offered the idle slot that would pass it" {
  plan = plan_of(outline_of("ab".repeat(20) + "a-"), [(510, 100), (100, 100)])
  expect advice_for(plan).any(advice => advice.outcome.passing() == 2)
}

test "a suggestion that only a longer table has room for isn't made" {
  plan = plan_of(outline_of("ab"), [(500, 2), (250, 4)])
  expect advice_for(Plan { ..plan, table_size: each(2, 3) }).is_empty()
  expect advice_for(Plan { ..plan, table_size: 4 }).map(it => text_of(it.plan.outline)) == ["a(b-)"]
}

test "taking the first suggestion three times mends the race day example" {
  var plan = examples.race_day()
  for _ in 0..3 { plan = advice_for(plan)[0].plan }
  expect assess(plan)?.passing() == plan.sensors.size
}

// This size is a whole number of each cycle that's suggested, so it changes no figure.
test "a long table of whole cycles gets the suggestions that one cycle does" {
  set_time_limit(120s)
  plan = examples.race_day()
  expect advice_for(Plan { ..plan, table_size: 9936 }).map(advice => advice.idea)
    == advice_for(plan).map(advice => advice.idea)
}

type Period = Int where 2 <= it <= 24
type SmallSize = Int where 1 <= it <= 60

fn total_shortfall(report: Report) -> Int { report.channels.sum(it => shortfall(it, report)) }

fn share_of_cycle(plan: Plan, sensor: SensorId) -> Fraction {
  (assess(Plan { ..plan, table_size: none }) else panic("it's short")).channels[sensor].share
}

test "every suggestion brings a failing sensor closer, frees slots or shortens a gap" (
  strokes: List<Stroke>,
  periods: [Period; 4],
  table_size: SmallSize?,
) {
  set_time_limit(120s)
  needs = periods.map(period => (Hertz.units(8000 / period), Milliseconds.units(10 * period)))
  plan = Plan { ..plan_of(outline_from(strokes[..min(strokes.size, 10)]), needs), table_size }
  before = assess(plan) else return
  for Advice { idea, sensor, plan: changed, outcome } in advise(plan, before) {
    (was, now) = (before.channels[sensor], outcome.channels[sensor])
    expect now.gap is not none
    expect was.passes() == (before.passing() == 4)
    if not was.passes() {
      expect total_shortfall(outcome) < total_shortfall(before)
    } else if idea.kind is :demotion {
      expect outcome.idle_slots * before.slots.size > before.idle_slots * outcome.slots.size
    } else {
      // Spacing can move a turn past the end of a table, but leaves a cycle's shares alone.
      expect gap_length(now) < gap_length(was)
      expect share_of_cycle(changed, sensor) == share_of_cycle(plan, sensor)
    }
  }
}

type Rounds = Int where 1 <= it <= 74
type Position = Int where 0 <= it < 600

// The claim would let the search find nothing. Here a lacks one turn, and one turn is there to be
// had, wherever it is. Six sensors that can't pass may be ahead of it, and four get advice.
test "a sensor that lacks one turn gets a suggestion if there's an idle one, at any size" (
  rounds: Rounds,
  position: Position,
  has_rivals: Bool,
) {
  set_time_limit(120s)
  letters = "abcdefgh".repeat(rounds)
  at = position % (letters.size + 1)
  rate = Hertz.units(10_000 * (rounds + 1) / (letters.size + 1))
  rival: (Hertz, Milliseconds) = if has_rivals { (0, 0.5) } else { (0, 1000) }
  needs = [(rate, Milliseconds(1000)), (0, 1000)] + List.filled(6, rival)
  plan = plan_of(outline_of(letters[..at] + "-" + letters[at..]), needs)
  found = advice_for(plan)
  is_list_full = Set.of(found.map(advice => advice.sensor)).size == 4
  expect is_list_full or found.any(advice => advice.outcome.channels[0].passes())
}

// The rebuilt outline has no idle slot, so the search has to find a sensor with turns to spare.
test "a whole car's sensor that needs a shorter gap is offered a step that passes it" {
  set_time_limit(120s)
  unplaced = Plan { ..plan_of(outline_of(""), whole_car_needs()), link: 4000 }
  car = rebuild.rebuilt(unplaced) else panic("the needs fit")
  (id, max_gap): (Int, Milliseconds) = each((0, 2.7), (20, 10.8), (40, 43.2), (119, 43.2))
  seen = car.sensors[id]
  plan = with_sensor(car, Sensor { ..seen, max_gap }, seen: seen)
  expect assess(plan)?.passing() == 119 and assess(plan)?.idle_slots == 0
  expect advice_for(plan).any(advice => advice.outcome.passing() == 120)
}

test "a whole car in one flat list gets suggestions, even with the largest table" {
  set_time_limit(120s)
  flat = outline_with(List.filled_by(120, id => Item.sensor(id)))
  plan = Plan { ..plan_of(flat, whole_car_needs()), link: 4000, table_size: 10_000 }
  expect not advice_for(plan).is_empty()
}
