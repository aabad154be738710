import ./helpers { Stroke, outline_from, outline_of, spelled }

fn unrolled(text: Str) -> Text? { spelled(try unroll(outline_of(text))) }

expect unrolled("abc") == "abc"
expect unrolled("a(bc)") == "abac"
expect unrolled("a(b(c-))") == "abacaba-"
expect unrolled("(ab)(cde)") == "acbdaebcadbe"
expect unrolled("(ab)(cdef)") == "acbdaebf"

test "a cycle ends when the rotations are all back, even if its slots repeat sooner" {
  expect unrolled("a(aa)") == "aaaa"
  expect cycle_length(outline_of("(aaaa)(bbbbbb)")) == 24
}

test "a group with nothing in it leaves its turns idle" {
  expect unrolled("") == "-"
  expect unrolled("a()") == "a-"
}

test "a cycle can be as long as the limit, and no longer" {
  group = "({"a".repeat(16)})({"b".repeat(125)})"
  expect cycle_length(outline_of("{group}---")) == 10_000
  expect cycle_length(outline_of("{group}----")) is none
}

// The model gives each group a real pointer, which moves on whenever the group is offered a turn.
fn offer_turn(group: Group, id: Int, edit pointers: Map<Int, Int>) -> Slot {
  at = pointers.get(id) else 0
  entry = group.entries.get(at) else return :idle
  pointers[id] = if at + 1 == group.entries.size { 0 } else { at + 1 }
  match entry.item {
    :sensor(sensor) => :sensor(sensor)
    :idle => :idle
    :group(inner) => offer_turn(inner, entry.id, edit pointers)
  }
}

test "a cycle is what rotating pointers send until all are first back at the start" (
  strokes: List<Stroke>,
) {
  outline = outline_from(strokes)
  var pointers = Map<Int, Int>(), sent = List<Slot>()
  while sent.size <= max_cycle {
    sent.push(offer_turn(outline, 0, edit pointers))
    if pointers.all((_, at) => at == 0) { break }
  }

  expect unroll(outline) == if sent.size <= max_cycle { some(sent) } else { none }
}

test "a turn's route ends at what's sent" (strokes: List<Stroke>, turn: u16) {
  outline = outline_from(strokes)
  last = outline.item(route(outline, turn).last() else return)
  expect sender(outline, turn) == if last is some(:sensor(id)) { Slot.sensor(id) } else { :idle }
}
