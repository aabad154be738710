import test_tabs { css, open_tab, role, wait }
import ./page_helpers { column_of, downloaded, enter, entry, open_with, rows_of }
import ./rules/helpers { outline_of, plan_of }
import ./rules/outline { Item, group_of }
import ./rules/plan { Plan, max_sensors }
import ./rules/sensor { Sensor }
import ./views/circuit

with test_tabs

// The first plan has 6 entries, then 4, then 3, so it repeats after 72 slots of 2 ms.
test "the first screen measures every sensor" {
  tab = open_tab("/")
  expect column_of(tab, "share") == "1/3, 1/3, 1/12, 1/24, 1/24, 1/24, 1/24, 1/72, 1/72, 1/72, 1/72"
  expect column_of(tab, "rate")
    == "166.66 Hz, 166.66 Hz, 41.66 Hz, {"20.83 Hz, ".repeat(4)}{"6.94 Hz, ".repeat(3)}6.94 Hz"
  expect column_of(tab, "gap")
    == "6 ms, 8 ms, 36 ms, {"48 ms, ".repeat(4)}{"144 ms, ".repeat(3)}144 ms"
  expect column_of(tab, "passes")
    == "Pass, Fails gap, Fails gap, {"Pass, ".repeat(5)}Fails both, Pass, Pass"
  expect tab.is_visible("Sensors 35/36 + idle 1/36 = 1 link")
}

test "moving an entry changes its sensor's gap, and Undo and Redo take that back and forth" {
  tab = open_tab("/")
  expect tab.is_disabled("Undo") and tab.is_disabled("Move later")
  tab.click(entry(3))
  tab.click("Move later")
  expect column_of(tab, "gap").starts_with("6 ms, 6 ms,")
  tab.click("Undo")
  expect column_of(tab, "gap").starts_with("6 ms, 8 ms,") and tab.is_disabled("Undo")
  tab.click("Redo")
  expect column_of(tab, "gap").starts_with("6 ms, 6 ms,") and tab.is_disabled("Redo")
}

test "promoting an entry and demoting it again changes its group's shares" {
  tab = open_tab("/")
  tab.click(entry(13))
  tab.click("Promote out of its group")
  expect rows_of(tab)[11..15]
    == ["Fluids 1/30", "Oil temperature 1/60", "Fuel level 1/60", "Oil pressure 1/30"]
  tab.click("Demote into the group above")
  expect rows_of(tab)[11..15]
    == ["Fluids 1/24", "Oil temperature 1/72", "Fuel level 1/72", "Oil pressure 1/72"]
}

test "a row can be dragged into another group" {
  tab = open_tab("/")
  tab.drag(entry(1), entry(4))
  expect rows_of(tab)[..3] == ["Front suspension 1/5", "Rear suspension 1/5", "Driver 1/5"]
  expect rows_of(tab)[7] == "Rear suspension 1/25"
}

test "a sensor can be listed again, and fails once its last listing is removed" {
  tab = open_tab("/")
  tab.click(entry(8))
  tab.click("List again")
  expect column_of(tab, "share").starts_with("1/3, 1/3, 1/15, 1/30, 1/15,")
  tab.click("Remove")
  expect tab.is_disabled("Remove")
  tab.click(entry(8))
  tab.click("Remove")
  expect column_of(tab, "share").starts_with("1/3, 1/3, 1/9, 1/18, 0,")
  expect tab.has_text(css(".channels"), "Never sent")
}

test "a new group is idle until it's filled, and can be renamed and ungrouped" {
  tab = open_tab("/")
  tab.click(entry(5))
  tab.click("Add")
  tab.click("A group")
  expect rows_of(tab)[8] == "Group 1 1/30"
    and tab.is_visible("Sensors 169/180 + idle 11/180 = 1 link")
  tab.click("Add")
  tab.click(role(:menuitem, "Gear"))
  tab.click("More changes")
  tab.click("Rename…")
  tab.type("Group name", "  ")
  expect tab.is_disabled("Rename")
  tab.type("Group name", " Gearbox ")
  tab.click("Rename")
  expect rows_of(tab)[8..10] == ["Gearbox 1/30", "Gear 1/30"]
  tab.click("More changes")
  tab.click("Ungroup")
  expect rows_of(tab)[8..10] == ["Gear 1/30", "Front suspension 1/6"]
}

test "the lap shows the picked sensor's slots, and its silence across the start line" {
  tab = open_tab("/")
  expect tab.is_visible("72 slots in 144 ms, and then it repeats")
    and tab.is_visible("8 of 11 pass")
  expect tab.texts(css(".infield text")) == [
    "Brake pressure",
    "36 ms",
    "longest silence, where 25 ms is allowed",
    "From slot 58 to slot 4 of the next cycle",
  ]

  // The reading is due 12.5 slots after the middle of slot 58, and comes after 18.
  expect tab.attribute(css(".silence:not(.overdue)"), "d")
    == circuit.stretch(57.5 / 72.0, 70.0 / 72.0)
  expect tab.attribute(css(".overdue"), "d") == circuit.stretch(70.0 / 72.0, 75.5 / 72.0)

  tab.click(role(:button, "Fuel level"))
  expect tab.texts(css(".where")) == ["From slot 60 to slot 60 of the next cycle"]
  expect tab.attribute(css(".slots.picked"), "d") == circuit.stretch(59.05 / 72.0, 59.95 / 72.0)
  expect tab.count(css(".overdue")) == 0
}

test "a lane marks each reading, each late gap and the longest one" {
  tab = open_tab("/")
  lane = "[data-lane='2']"
  expect tab.attribute(css("{lane} .readings"), "d")
    == [3, 9, 27, 33, 51, 57].map(slot => "M{slot}.15 1h.7v8h-.7z").join("")
  expect tab.attribute(css("{lane} .late"), "d") == "M9.5 5H27.5M33.5 5H51.5M57.5 5H72M0 5H3.5"
  expect tab.attribute(css("{lane} .longest"), "d") == "M57.5 5H72M0 5H3.5"
  expect tab.attribute(css("[data-lane='0'] .late"), "d") == ""
}

test "playing follows each turn down the outline, and goes on into the next cycle" {
  tab = open_tab("/")
  tab.set_frame_rate(10)
  tab.type("Slot", "12")
  expect tab.texts(css(".on-air")) == ["Slot 12: Car › Fluids › Oil pressure"]
  expect tab.texts(css(".has-turn")) == ["1/6", "1/24", "1/72"]
  tab.type("Slot", "72")
  tab.click("Play")
  wait(800ms)
  tab.click("Pause")
  wait(2s)
  expect tab.texts(css(".on-air")) == ["Slot 2: Front suspension"]
}

test "the car stays on the lap when the cycle gets shorter under it" {
  tab = open_tab("/")
  tab.type("Slot", "72")
  tab.click(entry(10))
  tab.click("Remove")
  expect tab.is_visible("20 slots in 40 ms, and then it repeats")
  expect tab.texts(css(".on-air")) == ["Slot 12: Front suspension"] and tab.value("Slot") == "12"
}

test "a new need or a new link speed changes the verdicts" {
  tab = open_tab("/")
  enter(tab, "Longest gap for Rear suspension", "8")
  enter(tab, "Lowest rate for Front suspension", "166.7")
  expect column_of(tab, "passes").starts_with("Fails rate, Pass,")
  enter(tab, "Link speed", "1200")
  expect column_of(tab, "rate").starts_with("400 Hz, 400 Hz, 100 Hz, 50 Hz,")
  expect column_of(tab, "gap").starts_with("2.5 ms, 3.34 ms, 15 ms, 20 ms,")
  expect tab.is_visible("11 of 11 pass")
}

test "a figure that makes no sense changes nothing" {
  tab = open_tab("/")
  for typed in ["0", "", "fast", "-4", "99999999"] {
    enter(tab, "Link speed", typed)
    enter(tab, "Longest gap for Gear", typed)
  }

  tab.click(entry(1))
  expect tab.is_disabled("Undo")
  expect tab.value("Link speed") == "500" and tab.value("Longest gap for Gear") == "200.0"
}

test "a new sensor needs a name of its own, and is never sent until it's listed" {
  tab = open_tab("/")
  tab.click("New sensor")
  tab.click("Save")
  expect tab.is_visible("Give the sensor a name.")
  tab.type("Name", "gear")
  tab.click("Save")
  expect tab.is_visible("That name is taken.")
  tab.type("Name", "Ride height")
  tab.type("Longest gap, in ms", "")
  tab.click("Save")
  expect tab.is_visible("Say how long a gap it allows.")
  tab.type("Longest gap, in ms", "150")
  tab.click("Save")
  expect tab.is_visible("8 of 12 pass") and column_of(tab, "passes").ends_with("Never sent")
  expect tab.value("Longest gap for Ride height") == "150.0"
}

test "a canceled form is forgotten, and deleting a sensor leaves its turns idle" {
  tab = open_tab("/")
  tab.click("Edit Gear")
  tab.type("Name", "Half typed")
  tab.press("escape")
  tab.click("Edit Gear")
  expect tab.value("Name") == "Gear"
  tab.click("Delete sensor")
  expect tab.is_visible("7 of 10 pass") and rows_of(tab)[15] == "Idle 1/24"
  expect tab.is_visible("Sensors 67/72 + idle 5/72 = 1 link")
  tab.click("Undo")
  expect rows_of(tab)[15] == "Gear 1/24"
}

const first_step = css(".step:first-child button")

test "each suggestion says what it would change, and does just that" {
  tab = open_tab("/")
  expect tab.texts(css(".kind")) == ["Promote", "Space out", "Space out", "Demote"]
  expect tab.texts(css(".step:first-child p")) == [
    "Promote Swap Oil pressure (turn 1 of Fluids) with Gear (turn 3 of Car).",
    "Oil pressure 6.94 → 20.83 Hz, gap 144 → 48 ms passes",
    "Gear 20.83 → 6.94 Hz, gap 48 → 144 ms",
  ]

  tab.hover(first_step)
  expect tab.texts(css(".marked > :first-child")) == ["Oil pressure", "Gear"]
  tab.click(first_step)
  expect rows_of(tab)[12] == "Gear 1/72" and rows_of(tab)[15] == "Oil pressure 1/24"
  expect tab.is_visible("9 of 11 pass") and tab.texts(css(".figure")) == ["48 ms"]
  wait(1s)
  tab.double_click(first_step)
  expect tab.is_visible("10 of 11 pass")
  wait(1s)
  tab.click(first_step)
  expect tab.is_visible("11 of 11 pass")
  expect tab.is_visible("Every sensor passes. These optional steps keep it that way.")
}

test "rebuilding the outline passes every sensor, and can be undone" {
  tab = open_tab("/")
  tab.click("Rebuild from the needs")
  expect tab.is_visible("11 of 11 pass") and not tab.is_visible("Rebuild from the needs")
  expect tab.texts(css(".entry b")) == ["Group 1", "Group 2", "Group 3", "Group 4"]
  tab.click("Undo")
  expect tab.is_visible("8 of 11 pass")
}

test "a link that's too slow is named as the trouble, with the speed that would do" {
  tab = open_tab("/")
  enter(tab, "Link speed", "300")
  expect tab.has_text(css(".summary"), "no outline can pass")
  expect not tab.is_visible("Rebuild from the needs")

  // Oil pressure needs 15 Hz from one slot in 72.
  tab.click("Use 1,080 slots/s")
  expect tab.is_visible("11 of 11 pass") and tab.value("Link speed") == "1080"
}

test "the export warns of failing sensors, and downloads the outline as it is now" {
  tab = open_tab("/")
  tab.click("Export")
  expect tab.texts(css(".export .alert"))
    == ["This table doesn't meet the needs of: Rear suspension, Brake pressure, Oil pressure."]
  tab.click("Download")
  rows = downloaded(tab, "transmission-table.csv").lines()
  expect rows.size == 73 and rows[12] == "12,22,9,Oil pressure" and rows[72] == "72,142,0,idle"

  tab.click("Close")
  tab.click("Use 1,080 slots/s")
  tab.click("Export")
  expect tab.count(css(".export .alert")) == 0
  tab.click("C header")
  tab.click("Download")
  header = downloaded(tab, "transmission_table.h")
  expect header.contains("PER_SECOND 1080") and header.contains(" 2,  1,  2,  3,  1,  6,  2,")
}

test "the sequence lists the slots in order, and a click sends the car to one" {
  tab = open_tab("/")
  tab.click(role(:tab, "Sequence"))
  slots = tab.texts(css(".slot"))
  expect slots[..4]
    == ["1 Rear suspension", "2 Front suspension", "3 Rear suspension", "4 Brake pressure"]
  expect [slots[5], slots[11], slots[17], slots[23]]
    == ["6 Engine speed", "12 Oil pressure", "18 Gear", "24 Tyre pressure"]
  tab.click("18 Gear")
  expect tab.texts(css(".on-air")) == ["Slot 18: Car › Gear"] and tab.texts(css(".who")) == ["Gear"]
}

test "the plan outlasts a reload" {
  tab = open_tab("/")
  tab.click(first_step)
  tab.reload()
  expect tab.is_visible("9 of 11 pass")
}

test "two tabs that each add a sensor keep both, and neither can undo the other's" {
  (first, second) = (open_tab("/"), open_tab("/"))
  enter(first, "Link speed", "600")
  first.click("New sensor")
  second.click("New sensor")
  second.type("Name", "Yaw")
  second.click("Save")
  expect first.count(css("button[aria-label=Undo]:disabled")) == 1
  first.type("Name", "Pitch")
  first.click("Save")
  expect column_of(second, "name").ends_with("Fuel level, Yaw, Pitch")
}

test "the page says so when what was saved can't be read, and works when nothing can be saved" {
  tab = open_tab("/")
  tab.store(:local, "telemetry-plan", "\{}")
  tab.reload()
  expect tab.has_text(css(".app > .alert"), "couldn't be read")
  tab.set_storage_full(true)
  tab.click(first_step)
  expect tab.is_visible("9 of 11 pass")
}

test "a saved file opens again, and a wrong one changes nothing" {
  tab = open_tab("/")
  tab.click(first_step)
  tab.click("Save the plan as a file")
  tab.add_file("plan.json", "application/json", downloaded(tab, "telemetry-plan.json").bytes)
  tab.add_file("wrong.json", "application/json", "[1, 2]".bytes)
  tab.click("Start from")
  tab.click("One flat list")
  tab.type(css("input[type=file]"), "wrong.json")
  expect tab.is_visible("That file isn't a plan that was saved from this page.")
  expect tab.is_visible("12 slots in 24 ms, and then it repeats")
  tab.type(css("input[type=file]"), "plan.json")
  expect tab.is_visible("72 slots in 144 ms, and then it repeats")
    and tab.is_visible("9 of 11 pass")
}

test "a blank plan is all idle, and its first sensor is offered a place" {
  tab = open_tab("/")
  tab.click("Start from")
  tab.click("A blank plan")
  expect tab.is_visible("Sensors 0 + idle 1 = 1 link")
    and tab.is_visible("There are no sensors yet.")
  tab.click("New sensor")
  tab.type("Name", "Speed")
  tab.click("Save")
  tab.click("Apply: List Speed last in Radio link.")
  expect rows_of(tab) == ["Speed 1"] and tab.is_visible("1 of 1 pass")
}

test "an outline that's too long to unroll can't be exported, until it's mended" {
  tab = open_with(plan_of(outline_of("(aaaaaaa)(aaaaaaaaaaa)(aaaaaaaaaaaaa)(aaa)"), [(1, 1)]))
  expect tab.is_visible("This outline takes more than 10,000 slots to repeat")
    and tab.is_disabled("Export")
  tab.click(entry(2))
  tab.click("Remove")
  expect tab.is_visible("3,432 slots in 3432 ms, and then it repeats") and tab.is_enabled("Export")
}

test "the keys that the help lists do what it says" {
  tab = open_tab("/")
  tab.press("?")
  expect tab.is_visible("List the picked entry again")
  tab.click("Close")
  tab.click(entry(1))
  tab.press("control+d")
  expect rows_of(tab)[..2] == ["Rear suspension 1/7", "Rear suspension 1/7"]
  tab.press("control+z")
  expect rows_of(tab).size == 20
  tab.press("control+shift+z")
  tab.press("delete")
  expect rows_of(tab).size == 20
  tab.click(entry(1))
  tab.press("alt+shift+down")
  expect rows_of(tab)[..2] == ["Front suspension 1/6", "Rear suspension 1/6"]
  tab.press("control+enter")
  expect tab.is_visible("Pause")
}

test "Delete in a field leaves the picked entry alone" {
  tab = open_tab("/")
  tab.click(entry(1))
  tab.press_in("Link speed", "delete")
  expect rows_of(tab).size == 20
}

test "the page fits a phone, a tablet and a laptop" {
  tab = open_tab("/")
  for width in [360, 820, 1280] {
    tab.resize(width, 800)
    expect not tab.overflows_horizontally(css("html"))
  }

  expect not tab.overflows_horizontally(css(".channels"))
}

// This has the most sensors and the longest cycle allowed, and nearly every sensor fails.
fn largest_plan() -> Plan {
  sensors = List.filled_by(max_sensors, id => {
    Sensor {
      id,
      name: "Sensor with a long name, number {id + 1}",
      hue: id * 9,
      min_rate: 20,
      max_gap: 80,
    }
  })

  groups = [16, 125, 25, 40, 20].map(size => {
    Item.group(
      group_of("Group of {size}", List.filled_by(size, at => Item.sensor(at % max_sensors)))
    )
  })

  Plan { link: 1000, sensors, outline: group_of("Radio link", groups).numbered() }
}

test "the largest plan can be edited and exported" {
  set_time_limit(120s)
  tab = open_with(largest_plan())
  expect tab.is_visible("10,000 slots in 10000 ms, and then it repeats")
  expect tab.is_visible("A plan can have 40 sensors.")
  tab.click(entry(2))
  tab.click("Move later")
  tab.click("Export")
  tab.click("Download")
  rows = downloaded(tab, "transmission-table.csv").lines()
  expect rows.size == 10_001 and rows[1] == `1,0,2,"Sensor with a long name, number 2"`
}

test "when no step passes a sensor, the page says what would" {
  tab = open_tab("/")
  tab.click("Start from")
  tab.click("One flat list")
  expect tab.is_visible("These only bring a sensor closer. Rebuilding would pass them all at once.")

  // The shares would fit, but a sensor in every 2 slots and one in every 3 leave no slot free.
  tight = open_with(plan_of(outline_of("ab"), [(0, 2), (0, 3), (0, 100)]))
  expect tight.is_visible("No single step was found that helps. Ease a need, or use a faster link.")
}

test "a sensor that's made from the outline is listed there at once" {
  tab = open_tab("/")
  tab.click(entry(4))
  tab.click("Add")
  tab.click("A new sensor…")
  tab.type("Name", "Clutch")
  tab.click("Save")
  expect rows_of(tab)[8] == "Clutch 1/30"
}

test "nothing that's clicked or typed at random breaks the page" {
  set_time_limit(180s)
  open_tab("/").run_random_steps(120)
}
