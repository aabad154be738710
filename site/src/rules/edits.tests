import ./helpers { Stroke, outline_from, outline_of, text_of }

// The ids are a 1, the group 2, b 3, the inner group 4, c 5 and d 6.
fn after(change: Edit) -> Text? { text_of(try edited(outline_of("a(b(c))d"), change)) }

test "each edit changes just what it names" {
  expect after(:insert(:idle, Place { parent: top, before: 1 })) == "-a(b(c))d"
  expect after(:insert(:sensor(0), Place { parent: 4 })) == "a(b(ca))d"
  expect after(:remove(4)) == "a(b)d"
  expect after(:replace(5, :idle)) == "a(b(-))d"
  expect after(:move(4, Place { parent: top, before: 6 })) == "a(b)(c)d"
  expect after(:swap(1, 4)) == "(c)(ba)d"
  expect after(:repeat(2)) == "a(b(c))(b(c))d"
  expect after(:nest(6, "New")) == "a(b(c))(d)"
  expect after(:dissolve(2)) == "ab(c)d"
  expect edited(outline_of("(a)"), :rename(1, "Tyres"))?.item(1)
    is some(:group(Group { name: "Tyres", .. }))
}

test "spreading a group puts its repeats at even steps" {
  expect text_of(edited(outline_of("---bbaaac"), :spread(top)) else panic("it's there"))
    == "abca-ba--"
}

test "an edit that makes no sense is refused" {
  expect after(:remove(7)) is none
  expect after(:move(2, Place { parent: 4 })) is none
  expect after(:move(1, Place { parent: 6 })) is none
  expect after(:move(1, Place { parent: 2, before: 5 })) is none
  expect after(:swap(2, 5)) is none and after(:swap(5, 2)) is none
  expect after(:dissolve(1)) is none
}

test "an outline can reach 600 entries and 12 levels, but not pass them" {
  expect edited(outline_of("a".repeat(599)), :repeat(1)) is not none
  expect edited(outline_of("a".repeat(600)), :repeat(1)) is none
  nested = outline_of("(".repeat(10) + ")".repeat(10))
  deepest = edited(nested, :nest(1, "New")) else panic("that's the last level")
  expect edited(deepest, :nest(1, "New")) is none
}

type FewIds = Int where 0 <= it <= 8

test "a move, a swap or a spread loses nothing and repeats nothing" (
  strokes: List<Stroke>,
  id: FewIds,
  other: FewIds,
  before: FewIds?,
) {
  outline = outline_from(strokes)
  for change in [
    Edit.spread(id),
    Edit.swap(id, other),
    Edit.move(id, Place { parent: other, before }),
  ] {
    changed = edited(outline, change) else continue
    expect changed.ids().sorted() == outline.ids().sorted()
    expect text_of(changed).bytes.sorted() == text_of(outline).bytes.sorted()
  }
}

test "an entry's period is the product of the sizes of the groups around it" {
  expect outline_of("a(b(cd))e").listings().map(it => it.period) == [3, 3, 6, 6, 12, 12, 3]
}
