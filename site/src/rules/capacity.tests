import ./helpers { Stroke, outline_from, outline_of, plan_of }
import ./report { assess }
import ./sensor { Hertz, Milliseconds }

fn overloads(needs: [(Hertz, Milliseconds)]) -> Bool {
  is_overloaded(plan_of(outline_of(""), needs))
}

expect not overloads([(500, 100), (500, 100)]) and overloads([(500, 100), (500.1, 100)])
expect not overloads([(0, 3), (0, 3), (0, 3)]) and overloads([(0, 3), (0, 3), (0, 2.9)])
expect overloads([(0, 0.9)])

fn offered(outline: Str, needs: [(Hertz, Milliseconds)]) -> LinkRate? {
  slowest_passing_link(assess(plan_of(outline_of(outline), needs)) else panic("it's short"))
}

test "no speed is offered for a sensor that's never sent, or beyond the fastest link" {
  expect offered("a-", [(50_000, 100)]) == 100_000 and offered("a-", [(50_000.1, 100)]) is none
  expect offered("a-", [(0, 3), (0, 3)]) is none
  expect offered("a-", [(0, 3)]) == 667 and offered("", []) == 1
}

type Need = Int where 1 <= it <= 300

test "the slowest passing link passes, isn't overloaded, and one slower fails" (
  strokes: List<Stroke>,
  needs: [(Need, Need); 4],
) {
  outline = outline_from([Stroke.a, :b, :c, :d] + strokes[..min(strokes.size, 12)])
  plan =
    plan_of(outline, needs.map(((rate, gap)) => (Hertz.units(rate), Milliseconds.units(10 * gap))))
  link = slowest_passing_link(assess(plan) else return) else panic("these needs are modest")
  expect assess(Plan { ..plan, link })?.passing() == 4 and not is_overloaded(Plan { ..plan, link })
  if link > 1 {
    expect assess(Plan { ..plan, link: link - 1 })?.passing() != 4
  }
}
