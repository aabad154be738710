import test_tabs { css, open_tab, wait }
import ../page_helpers { enter, first_step, open_with, rows_of }
import ../rules/helpers { outline_of, plan_of }

with test_tabs

test "each suggestion says what it would change, and does just that" {
  tab = open_tab("/")
  expect tab.texts(css(".kind")) == ["Promote", "Space out", "Space out", "Demote"]
  expect tab.texts(css(".step:first-child p")) == [
    "Promote Swap Oil pressure (turn 1 of Fluids) with Gear (turn 3 of Car).",
    "Oil pressure 6.94 → 20.83 Hz, gap 144 → 48 ms passes",
    "Gear 20.83 → 6.94 Hz, gap 48 → 144 ms",
  ]

  tab.hover(first_step)
  expect tab.texts(css(".marked > :first-child")) == ["Oil pressure", "Gear"]
  tab.click(first_step)
  expect rows_of(tab)[12] == "Gear 1/72" and rows_of(tab)[15] == "Oil pressure 1/24"
  expect tab.is_visible("9 of 11 pass") and tab.texts(css(".figure")) == ["48 ms"]
  wait(1s)
  tab.double_click(first_step)
  expect tab.is_visible("10 of 11 pass")
  wait(1s)
  tab.click(first_step)
  expect tab.is_visible("11 of 11 pass")
  expect tab.is_visible("Every sensor passes. These optional steps keep it that way.")
}

test "rebuilding the outline passes every sensor, and can be undone" {
  tab = open_tab("/")
  tab.click("Rebuild from the needs")
  expect tab.is_visible("11 of 11 pass") and not tab.is_visible("Rebuild from the needs")
  expect tab.texts(css(".entry b")) == ["Group 1", "Group 2", "Group 3", "Group 4"]
  tab.click("Undo")
  expect tab.is_visible("8 of 11 pass")
}

test "a link that's too slow is named as the trouble, with the speed that would do" {
  tab = open_tab("/")
  enter(tab, "Link speed", "300")
  expect tab.has_text(css(".summary"), "no outline can pass")
  expect not tab.is_visible("Rebuild from the needs")

  // Oil pressure needs 15 Hz from one slot in 72.
  tab.click("Use 1,080 slots/s")
  expect tab.is_visible("11 of 11 pass") and tab.value("Link speed") == "1080"
}

test "when no step passes a sensor, the page says what would" {
  tab = open_tab("/")
  tab.click("Start from")
  tab.click("One flat list")
  expect tab.is_visible("These only bring a sensor closer. Rebuilding would pass them all at once.")

  // The shares would fit, but a sensor in every 2 slots and one in every 3 leave no slot free.
  tight = open_with(plan_of(outline_of("ab"), [(0, 2), (0, 3), (0, 100)]))
  expect tight.is_visible(
    "No single step was found that helps. Try a change by hand, ease a need, or use a faster link."
  )
}

test "a suggestion that lengthens the cycle says so" {
  expect open_tab("/").texts(css(".step:last-child p")) == [
    "Demote Split turn 3 of Car between Gear and Oil pressure.",
    "Oil pressure 6.94 → 17.36 Hz, gap 144 → 96 ms passes",
    "Gear 20.83 → 10.41 Hz, gap 48 → 96 ms",
    "Cycle 72 → 144 slots",
  ]
}

// Pressing the button takes the focus from the field, which changes the need and the suggestions.
test "a click on Apply doesn't take a suggestion that appeared while the button was down" {
  tab = open_tab("/")
  before = rows_of(tab)
  tab.type("Longest gap for Gear", "50")
  expect tab.has_text(css(".step:first-child"), "with Gear (turn 3 of Car)")
  tab.hover(first_step)
  tab.pointer_down()
  tab.pointer_up()
  expect tab.has_text(css(".step:first-child"), "with Tyres (turn 4 of Car)")
  expect rows_of(tab) == before
}

test "whatever changes the plan during a press, a button does what it said or nothing" {
  set_time_limit(120s)
  button = each(first_step, css(".step:nth-child(2) button"), css(".advice footer > :last-child"))
  is_by_finger = each(false, true)
  tab = open_tab("/")
  said = tab.name_of(button)
  tab.type("Lowest rate for Oil pressure", "1")
  if is_by_finger {
    tab.tap(button)
  } else {
    tab.hover(button)
    tab.pointer_down()
    tab.pointer_up()
  }

  // The twin gets the same need, and then presses the button with those words, if there still is
  // one.
  twin = open_tab("/", browser: "twin")
  enter(twin, "Lowest rate for Oil pressure", "1")
  untouched = twin.stored(:local, "telemetry-plan")
  if twin.is_visible(said) { twin.click(said) }
  expect [untouched, twin.stored(:local, "telemetry-plan")].has(
    tab.stored(:local, "telemetry-plan")
  )
}

test "after Enter has taken a suggestion, Tab reaches the next one" {
  tab = open_tab("/")
  tab.press_in(first_step, "enter")
  tab.press("tab")
  expect tab.is_visible("9 of 11 pass") and tab.is_focused(first_step)
}
