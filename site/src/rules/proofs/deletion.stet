// Lemmas for the claims on deleting sensors.
part of sensor_edits

proof fn keeps_its_slots(after: Group, before: Group, gone: [Sensor]) {
  require is_silenced(after, before, gone)
  claim idles_only(unroll(after), unroll(before), gone)

  prove every turns in 1..=rotation.max_cycle {
    is_back_after(after, turns) == is_back_after(before, turns)
  } by {
    keeps_its_rounds(after, before, gone, turns)
  }

  if unroll(after) is some(now) and unroll(before) is some(was) {
    prove every at in 0..was.size { now[at] == silenced(was[at], gone) } by {
      keeps_its_turns(after, before, gone, at)
    }
  }
}

pub proof fn keeps_its_turns(after: Group, before: Group, gone: [Sensor], turn: Size) {
  require is_silenced(after, before, gone)
  claim sender(after, turn) == silenced(sender(before, turn), gone)

  size = before.entries.size
  if size > 0
      and before.entries[turn % size].item is :group(inner)
      and after.entries[turn % size].item is :group(changed) {
    keeps_its_turns(changed, inner, gone, turn / size)
  }
}

proof fn keeps_its_rounds(after: Group, before: Group, gone: [Sensor], turns: Int) {
  require is_silenced(after, before, gone)
  claim is_back_after(after, turns) == is_back_after(before, turns)

  size = before.entries.size
  prove every at, entry in before.entries {
    if entry.item is :group(inner) and after.entries[at].item is :group(changed) {
      is_back_after(changed, turns / size) == is_back_after(inner, turns / size)
    }
  } by {
    if entry.item is :group(inner) and after.entries[at].item is :group(changed) {
      keeps_its_rounds(changed, inner, gone, turns / size)
    }
  }
}
