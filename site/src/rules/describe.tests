import ./examples
import ./helpers { Stroke, outline_from, plan_of }
import ./outline { Item, group_of, top }

fn said(change: Edit) -> Text { instruction(change, examples.race_day()) }

test "an instruction says which listing it means" {
  expect said(:insert(:sensor(6), Place { parent: 4 })) == "List Gear last in Driver."
  expect said(:remove(19)) == "Remove Idle (turn 2 of Tyres)."
  expect said(:replace(6, :idle)) == "Make Brake pressure (turn 2 of Driver) idle."
  expect said(:replace(20, :sensor(6))) == "List Gear in place of Idle (turn 3 of Tyres)."
  expect said(:replace(16, :group(group_of("Pair", [Item.sensor(6), :idle]))))
    == "Split turn 3 of Car between Gear and Idle."
  expect said(:move(13, Place { parent: 10, before: 16 }))
    == "Move Oil pressure (turn 1 of Fluids) so that it's before Gear (turn 3 of Car)."
  expect said(:swap(5, 8)) == "Swap Brake pressure with Throttle (turns 1 and 4 of Driver)."
  expect said(:spread(top)) == "Spread the repeats in Radio link evenly."
}

test "a turn's route passes through groups, and ends with the sensor that's sent or with Idle" (
  strokes: List<Stroke>,
  turn: u16,
) {
  plan = plan_of(outline_from(strokes), List.filled(4, (1, 1)))
  names = route_names(plan, turn)
  expect names[..names.size - 1].all(name => name.starts_with("Group "))
  expect names.last() == match rotation.sender(plan.outline, turn) {
    :sensor(id) => Text(plan.sensors[id].name)
    :idle => "Idle"
  }
}
