import test_tabs { css, open_tab, role }

with test_tabs

test "the sequence lists the slots in order, and a click sends the car to one" {
  tab = open_tab("/")
  tab.click(role(:tab, "Sequence"))
  slots = tab.texts(css(".slot"))
  expect slots[..4]
    == ["1 Rear suspension", "2 Front suspension", "3 Rear suspension", "4 Brake pressure"]
  expect [slots[5], slots[11], slots[17], slots[23]]
    == ["6 Engine speed", "12 Oil pressure", "18 Gear", "24 Tyre pressure"]
  tab.click("18 Gear")
  expect tab.texts(css(".on-air")) == ["Slot 18: Car › Gear"] and tab.texts(css(".who")) == ["Gear"]
}
