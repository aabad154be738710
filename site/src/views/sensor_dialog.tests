import test_tabs { open_tab }
import ../page_helpers { add_named, c_header, column_of, delete_named, entry, rows_of }

with test_tabs

test "a new sensor needs a name of its own, and is never sent until it's listed" {
  tab = open_tab("/")
  tab.click("New sensor")
  tab.click("Save")
  expect tab.is_visible("Give the sensor a name.")
  tab.type("Name", "gear")
  tab.click("Save")
  expect tab.is_visible("That name is taken.")
  tab.type("Name", "Ride height")
  tab.type("Longest gap, in ms", "")
  tab.click("Save")
  expect tab.is_visible("Say how long a gap it allows.")
  tab.type("Longest gap, in ms", "150")
  tab.click("Save")
  expect tab.is_visible("8 of 12 pass") and column_of(tab, "passes").ends_with("Never sent")
  expect tab.value("Longest gap for Ride height") == "150.0"
}

test "a name that can't be seen, or that marks idle slots, is refused" {
  tab = open_tab("/")
  tab.click("Edit Gear")
  for (name, complaint) in [
    ("\u{a0}", "Give the sensor a name."),
    (" IDLE ", "That name is taken."),
    ("\u{200b} ", "Give the sensor a name."),
    ("\u{200e}", "Give the sensor a name."),
    ("idle\u{200b}", "That name is taken."),
  ] {
    tab.type("Name", name)
    tab.click("Save")
    expect tab.is_visible(complaint) and column_of(tab, "name").contains(", Gear, ")
  }
}

test "a name that the page would draw just like another sensor's is refused" {
  tab = open_tab("/")
  tab.click("New sensor")
  for name in ["Oil  pressure", "Oil\u{a0}pressure", "Gear\u{200b}"] {
    tab.type("Name", name)
    tab.click("Save")
    expect tab.is_visible("That name is taken.")
  }
}

test "a canceled form is forgotten, and deleting a sensor leaves its turns idle" {
  tab = open_tab("/")
  tab.click("Edit Gear")
  tab.type("Name", "Half typed")
  tab.press("escape")
  tab.click("Edit Gear")
  expect tab.value("Name") == "Gear"
  tab.click("Delete sensor")
  expect tab.is_visible("7 of 10 pass") and rows_of(tab)[15] == "Idle 1/24"
  expect tab.is_visible("Sensors 67/72 + idle 5/72 = 1 link")
  tab.click("Undo")
  expect rows_of(tab)[15] == "Gear 1/24"
}

test "a sensor that's made from the outline is listed there at once" {
  tab = open_tab("/")
  tab.click(entry(4))
  tab.click("Add")
  tab.click("A new sensor…")
  tab.type("Name", "Clutch")
  tab.click("Save")
  expect rows_of(tab)[8] == "Clutch 1/30"
}

test "a new sensor doesn't take a deleted one's channel, even after a reload" {
  tab = open_tab("/")
  delete_named(tab, "Gear")
  add_named(tab, "Yaw")
  header = c_header(tab)
  expect header.contains("TELEMETRY_12_YAW = 12,")
  expect not header.contains("TELEMETRY_7_") and not header.contains(" 7,")
  delete_named(tab, "Yaw")
  tab.reload()
  add_named(tab, "Clutch")
  expect c_header(tab).contains("TELEMETRY_13_CLUTCH = 13,")
}
