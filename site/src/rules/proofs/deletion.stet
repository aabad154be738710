// Lemmas for the claims on deleting a sensor.
part of plan

proof fn keeps_its_slots(after: Group, before: Group, id: SensorId) {
  require is_silenced(after, before, id)
  claim idles_only(unroll(after), unroll(before), id)

  prove every turns in 1..=rotation.max_cycle {
    is_back_after(after, turns) == is_back_after(before, turns)
  } by {
    keeps_its_rounds(after, before, id, turns)
  }

  if unroll(after) is some(now) and unroll(before) is some(was) {
    prove every at in 0..was.size {
      now[at] == if was[at].holds(id) { :idle } else { was[at] }
    } by {
      keeps_its_turns(after, before, id, at)
    }
  }
}

proof fn keeps_its_turns(after: Group, before: Group, id: SensorId, turn: Size) {
  require is_silenced(after, before, id)
  claim sender(after, turn)
    == if sender(before, turn).holds(id) { :idle } else { sender(before, turn) }

  size = before.entries.size
  if size > 0
      and before.entries[turn % size].item is :group(inner)
      and after.entries[turn % size].item is :group(changed) {
    keeps_its_turns(changed, inner, id, turn / size)
  }
}

proof fn keeps_its_rounds(after: Group, before: Group, id: SensorId, turns: Int) {
  require is_silenced(after, before, id)
  claim is_back_after(after, turns) == is_back_after(before, turns)

  size = before.entries.size
  prove every at, entry in before.entries {
    if entry.item is :group(inner) and after.entries[at].item is :group(changed) {
      is_back_after(changed, turns / size) == is_back_after(inner, turns / size)
    }
  } by {
    if entry.item is :group(inner) and after.entries[at].item is :group(changed) {
      keeps_its_rounds(changed, inner, id, turns / size)
    }
  }
}
