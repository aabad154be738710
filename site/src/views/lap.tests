import test_tabs { css, open_tab, role, wait }
import ../page_helpers { entry, open_with }
import ../rules/helpers { outline_of, plan_of }

with test_tabs

test "the lap shows the picked sensor's slots, and its silence across the start line" {
  tab = open_tab("/")
  expect tab.is_visible("72 slots in 144 ms, and then it repeats")
    and tab.is_visible("8 of 11 pass")
  expect tab.texts(css(".infield text")) == [
    "Brake pressure",
    "36 ms",
    "longest silence, where 25 ms is allowed",
    "From slot 58 to slot 4 of the next cycle",
  ]

  // The reading is due 12.5 slots after the middle of slot 58, and comes after 18.
  expect tab.attribute(css(".silence:not(.overdue)"), "d")
    == circuit.stretch(57.5 / 72.0, 70.0 / 72.0)
  expect tab.attribute(css(".overdue"), "d") == circuit.stretch(70.0 / 72.0, 75.5 / 72.0)

  tab.click(role(:button, "Fuel level"))
  expect tab.texts(css(".where")) == ["From slot 60 to slot 60 of the next cycle"]
  expect tab.attribute(css(".slots.picked"), "d") == circuit.stretch(59.05 / 72.0, 59.95 / 72.0)
  expect tab.count(css(".overdue")) == 0
}

test "the score is marked as clear only once every sensor passes" {
  tab = open_tab("/")
  expect tab.count(css(".score.clear")) == 0
  tab.click("Use 1,080 slots/s")
  expect tab.texts(css(".score.clear")) == ["11 of 11 pass"]
}

test "playing follows each turn down the outline, and goes on into the next cycle" {
  tab = open_tab("/")
  tab.set_frame_rate(10)
  tab.type("Slot", "12")
  expect tab.texts(css(".on-air")) == ["Slot 12: Car › Fluids › Oil pressure"]
  expect tab.texts(css(".has-turn")) == ["1/6", "1/24", "1/72"]
  tab.type("Slot", "72")
  tab.click("Play")
  wait(800ms)
  tab.click("Pause")
  wait(2s)
  expect tab.texts(css(".on-air")) == ["Slot 2: Front suspension"]
}

test "the car stays on the lap when the cycle gets shorter under it" {
  tab = open_tab("/")
  tab.type("Slot", "72")
  tab.click(entry(10))
  tab.click("Remove")
  expect tab.is_visible("20 slots in 40 ms, and then it repeats")
  expect tab.texts(css(".on-air")) == ["Slot 12: Front suspension"] and tab.value("Slot") == "12"
}

test "a slot that falls to an empty group is marked idle" {
  tab = open_with(plan_of(outline_of("()a"), [(1, 1)]))
  expect tab.texts(css(".on-air")) == ["Slot 1: Group 1 › Idle"]
}
