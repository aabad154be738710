import ./helpers { outline_of, plan_of, renamed }
import ./plan { Plan }

fn example() -> Plan { plan_of(outline_of(""), [(1, 1), (1, 1), (1, 1)]) }

test "a name is taken by another sensor, or by idle slots, in any case" {
  plan = example()
  expect name_fault("B", 0, plan.sensors) == :taken
    and name_fault("idle", 0, plan.sensors) == :taken
  expect name_fault("B", 1, plan.sensors) is none
}

test "the form lets through just the names that a plan can hold" {
  plan = renamed(example(), 2, "D\u{e9}bit")
  (name, is_allowed) = each(
    ("A", true),
    ("idler", true),
    ("Debit", true),
    (" ", false),
    ("\u{a0}\u{200b}", false),
    (" Idle", false),
    ("B ", false),
    ("DE\u{301}BIT", false),
  )

  expect (name_fault(name, 0, plan.sensors) is none) == is_allowed
  expect have_clear_names([Sensor { ..plan.sensors[0], name }] + plan.sensors[1..]) == is_allowed
}

table Unseen     | text: Str {
  nothing        | ""
  zero_width     | "\u{200b}"
  joiner         | "\u{200d}"
  soft_hyphen    | "\u{ad}"
  direction_mark | "\u{200e}"
  selector       | "\u{fe0f}"
  filler         | "\u{3164}"
  control        | "\u{1}"
}

table Space | text: Str {
  plain     | " "
  no_break  | "\u{a0}"
  tab       | "\t"
  thin      | "\u{2009}"
}

// Puts something unseen after each character, and writes each space as a run of them.
fn disguised(name: Str, unseen: [Unseen; 3], spaces: [Space]) -> Text {
  var text = "", count = 0
  for letter in name.chars {
    text.add(if letter == ' ' { spaces.map(it => it.text).join("") + "\u{a0}" } else { "{letter}" })
    text.add(unseen[count % 3].text)
    count += 1
  }

  text
}

test "what can't be seen in a name, and how it's spaced, never make it a new one" (
  unseen: [Unseen; 3],
  spaces: List<Space>,
) {
  plan = renamed(example(), 1, "Oil pressure")
  for (name, fault) in [
    ("Oil pressure", some(NameFault.taken)),
    (" idle ", :taken),
    ("  ", :blank),
    ("Oilpressure", none),
    ("Oil pressure 2", none),
  ] {
    expect name_fault(disguised(name, unseen, spaces), 0, plan.sensors) == fault
  }
}
