import ./examples
import ./outline { Item, group_of, top }

fn said(change: Edit) -> Text { instruction(change, examples.race_day()) }

test "an instruction says which listing it means" {
  expect said(:insert(:sensor(6), Place { parent: 4 })) == "List Gear last in Driver."
  expect said(:remove(19)) == "Remove Idle (turn 2 of Tyres)."
  expect said(:replace(6, :idle)) == "Make Brake pressure (turn 2 of Driver) idle."
  expect said(:replace(20, :sensor(6))) == "List Gear in place of Idle (turn 3 of Tyres)."
  expect said(:replace(16, :group(group_of("Pair", [Item.sensor(6), :idle]))))
    == "Split turn 3 of Car between Gear and Idle."
  expect said(:move(13, Place { parent: 10, before: 16 }))
    == "Move Oil pressure (turn 1 of Fluids) so that it's before Gear (turn 3 of Car)."
  expect said(:swap(5, 8)) == "Swap Brake pressure with Throttle (turns 1 and 4 of Driver)."
  expect said(:spread(top)) == "Spread the repeats in Radio link evenly."
}
