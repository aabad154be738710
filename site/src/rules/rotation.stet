// Unrolls an outline into the sequence of slots that the link repeats.
import ./outline { EntryId, Group, SensorId }

// Group sizes that share no factors multiply, so even a small outline can take too long to repeat.
pub const max_cycle = 10_000

pub type CycleLength = Int where 1 <= it <= max_cycle

// A slot holds exactly one sensor or is idle, and there's no way to write anything else.
pub type Slot = sensor(SensorId) | idle

pub fn Slot.holds(self, sensor: SensorId) -> Bool {
  claim result == (self == :sensor(sensor))

  self is :sensor(id) and id == sensor
}

// Says what goes out on a group's turn, counting from 0. This is the definition of rotation: the
// entries take the group's turns in order, and a group with no entries leaves its turns idle.
pub fn sender(group: Group, turn: Size) -> Slot {
  size = group.entries.size
  if size == 0 { return :idle }

  match group.entries[turn % size].item {
    :sensor(id) => :sensor(id)
    :idle => :idle
    :group(inner) => sender(inner, turn / size)
  }
}

// Returns the entries that hand this turn down, from the outermost in.
pub fn route(group: Group, turn: Size) -> List<EntryId> {
  size = group.entries.size
  if size == 0 { return [] }

  entry = group.entries[turn % size]
  if entry.item is :group(inner) { [entry.id] + route(inner, turn / size) } else { [entry.id] }
}

// After this many turns, the group and every group inside it are back at their first entries.
pub spec fn is_back_after(group: Group, turns: Int) -> Bool {
  size = group.entries.size
  size == 0
    or (turns % size == 0 and every entry in group.entries {
      if entry.item is :group(inner) { is_back_after(inner, turns / size) }
    })
}

spec fn divides(part: Int, whole: Int) -> Bool {
  opaque

  claim if result and whole > 0 { part <= whole }

  part > 0 and whole % part == 0
}

// Returns the number of turns until every rotation is back at its start, or none if it's too many.
pub fn cycle_length(group: Group) -> CycleLength? {
  claim if result is some(turns) { is_back_after(group, turns) }

  // Within the limit, the rotations are all back at no other time than the end of a cycle.
  claim every turns in 1..=max_cycle {
    if is_back_after(group, turns) { result is some(cycle) and divides(cycle, turns) }
  }

  var rounds: CycleLength = 1
  for at, entry in group.entries {
    invariant every earlier in group.entries[..at] {
      if earlier.item is :group(inner) { is_back_after(inner, rounds) }
    }

    invariant every turns in 1..=max_cycle {
      if is_back_after(group, turns) { divides(rounds, turns / max(group.entries.size, 1)) }
    }

    :group(inner) = entry.item else continue
    inner_turns = try cycle_length(inner)
    common = try CycleLength.of(least_common_multiple(rounds, inner_turns))
    proof is_back_after_multiple(inner, inner_turns, common)

    rounds = common
  }

  CycleLength.of(rounds * max(group.entries.size, 1))
}

fn least_common_multiple(a: CycleLength, b: CycleLength) -> Int {
  claim result > 0 and result % a == 0 and result % b == 0
  claim every n in 1..=max_cycle {
    if divides(a, n) and divides(b, n) { divides(result, n) }
  }

  prove every n in 1..=max_cycle {
    if divides(a, n) and divides(b, n) { divides(a / a.gcd(b) * b, n) }
  } by {
    divides_common_multiples(a, b, a / a.gcd(b) * b, n)
  }

  a / a.gcd(b) * b
}

// Returns one cycle of the link, or none if that would be longer than `max_cycle`.
pub fn unroll(outline: Group) -> List<Slot>? {
  // Repeating these slots forever sends just what the rotating groups would.
  claim if result is some(slots) {
    1 <= slots.size <= max_cycle
      and every turn: Size { slots[turn % slots.size] == sender(outline, turn) }
  }

  // It's exactly one cycle, which ends when the rotations are first all back at their starts.
  claim if result is some(slots) {
    is_back_after(outline, slots.size)
      and every turns in 1..slots.size { not is_back_after(outline, turns) }
  }

  // An outline is refused only if it takes more than 10,000 slots to get there.
  claim (result is none) == every turns in 1..=10_000 { not is_back_after(outline, turns) }

  length = try cycle_length(outline)
  prove every turn: Size { sender(outline, turn % length) == sender(outline, turn) } by {
    repeats(outline, length, turn)
  }

  List.filled_by(length, turn => sender(outline, turn))
}

// The rest of this file is proof.

proof fn is_back_after_multiple(group: Group, turns: Int, multiple: Int) {
  require turns > 0, multiple > 0, multiple % turns == 0, is_back_after(group, turns)
  claim is_back_after(group, multiple)

  size = group.entries.size
  if size > 0 {
    division_is_unique(multiple, size, multiple / turns * (turns / size), 0)
    prove every entry in group.entries {
      if entry.item is :group(inner) { is_back_after(inner, multiple / size) }
    } by {
      if entry.item is :group(inner) {
        is_back_after_multiple(inner, turns / size, multiple / size)
      }
    }
  }
}

// Once every rotation is back at its start, the same slots go out again.
proof fn repeats(group: Group, cycle: Size, turn: Size) {
  require cycle > 0, is_back_after(group, cycle)
  claim sender(group, turn % cycle) == sender(group, turn)

  size = group.entries.size
  if size > 0 {
    remainder_splits(turn, cycle, size)
    if group.entries[turn % size].item is :group(inner) {
      repeats(inner, cycle / size, turn / size)
    }
  }
}

proof fn remainder_splits(turn: Int, cycle: Int, size: Int) {
  require turn >= 0, cycle > 0, size > 0, cycle % size == 0
  claim cycle / size > 0 and turn % cycle % size == turn % size
  claim turn % cycle / size == turn / size % (cycle / size)

  (laps, rest, rounds) = (turn / cycle, turn % cycle, cycle / size)
  division_is_unique(turn, size, laps * rounds + rest / size, rest % size)
}

// The part that `least` shares with any other common multiple is a common multiple too. If that
// were smaller than `least`, a and b would have a larger common divisor than their greatest.
proof fn divides_common_multiples(a: CycleLength, b: CycleLength, least: Int, other: CycleLength) {
  require 1 <= least <= max_cycle * max_cycle, least * a.gcd(b) == a * b
  require least % a == 0, least % b == 0, other % a == 0, other % b == 0
  claim other % least == 0

  shared = least.gcd(other)
  prove shared % a == 0 and shared % b == 0
  times = least / shared
  divisor = a.gcd(b) * times
  prove divisor * shared == a * b
  prove a == shared / b * divisor
  prove b == shared / a * divisor
  division_is_unique(a, divisor, shared / b, 0)
  division_is_unique(b, divisor, shared / a, 0)

  // `divisor` divides both a and b, so it's no more than their greatest common divisor.
  prove times == 1
}
