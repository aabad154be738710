import test_tabs { css, open_tab, role }
import ../page_helpers { column_of, entry, open_with, rows_of, transmission_csv }
import ../rules/helpers { outline_of, plan_of }

with test_tabs

test "moving an entry changes its sensor's gap, and Undo and Redo take that back and forth" {
  tab = open_tab("/")
  expect tab.is_disabled("Undo") and tab.is_disabled("Move later")
  tab.click(entry(3))
  tab.click("Move later")
  expect column_of(tab, "gap").starts_with("6 ms, 6 ms,")
  tab.click("Undo")
  expect column_of(tab, "gap").starts_with("6 ms, 8 ms,") and tab.is_disabled("Undo")
  tab.click("Redo")
  expect column_of(tab, "gap").starts_with("6 ms, 6 ms,") and tab.is_disabled("Redo")
}

test "promoting an entry and demoting it again changes its group's shares" {
  tab = open_tab("/")
  tab.click(entry(13))
  tab.click("Promote out of its group")
  expect rows_of(tab)[11..15]
    == ["Fluids 1/30", "Oil temperature 1/60", "Fuel level 1/60", "Oil pressure 1/30"]
  tab.click("Demote into the group above")
  expect rows_of(tab)[11..15]
    == ["Fluids 1/24", "Oil temperature 1/72", "Fuel level 1/72", "Oil pressure 1/72"]
}

test "a row can be dragged into another group" {
  tab = open_tab("/")
  tab.drag(entry(1), entry(4))
  expect rows_of(tab)[..3] == ["Front suspension 1/5", "Rear suspension 1/5", "Driver 1/5"]
  expect rows_of(tab)[7] == "Rear suspension 1/25"
}

test "a sensor can be listed again, and fails once its last listing is removed" {
  tab = open_tab("/")
  tab.click(entry(8))
  tab.click("List again")
  expect column_of(tab, "share").starts_with("1/3, 1/3, 1/15, 1/30, 1/15,")
  tab.click("Remove")
  expect tab.is_disabled("Remove")
  tab.click(entry(8))
  tab.click("Remove")
  expect column_of(tab, "share").starts_with("1/3, 1/3, 1/9, 1/18, 0,")
  expect tab.has_text(css(".channels"), "Never sent")
}

test "a new group is idle until it's filled, and can be renamed and ungrouped" {
  tab = open_tab("/")
  tab.click(entry(5))
  tab.click("Add")
  tab.click("A group")
  expect rows_of(tab)[8] == "Group 1 1/30"
    and tab.is_visible("Sensors 169/180 + idle 11/180 = 1 link")
  tab.click("Add")
  tab.click(role(:option, "Gear"))
  tab.click("More changes")
  tab.click("Rename…")
  for unseen in ["  ", "\u{200e}"] {
    tab.type("Group name", unseen)
    expect tab.is_disabled("Rename")
  }

  tab.type("Group name", " Gearbox ")
  tab.click("Rename")
  expect rows_of(tab)[8..10] == ["Gearbox 1/30", "Gear 1/30"]
  tab.click("More changes")
  tab.click("Ungroup")
  expect rows_of(tab)[8..10] == ["Gear 1/30", "Front suspension 1/6"]
}

test "a group that's replaced with an idle slot leaves its sensors unsent, and the cycle as long" {
  tab = open_tab("/")
  for target in [entry(4), "More changes", "Replace with an idle slot"] { tab.click(target) }
  expect column_of(tab, "passes")
    == "Pass, Fails gap, {"Never sent, ".repeat(3)}Pass, Pass, Pass, Fails both, Pass, Pass"
  expect tab.is_visible("6 of 11 pass")
    and tab.is_visible("72 slots in 144 ms, and then it repeats")
  expect tab.is_visible("Sensors 29/36 + idle 7/36 = 1 link")
}

test "an entry that's put in a new group keeps its share and its slots" {
  tab = open_tab("/")
  table = transmission_csv(tab)
  for target in [entry(16), "More changes", "Put in a new group"] { tab.click(target) }
  expect rows_of(tab)[15..17] == ["Group 1 1/24", "Gear 1/24"]
  expect tab.texts(css("[aria-level='3'] .entry > :first-child")).has("Gear")
  expect transmission_csv(tab) == table
}

test "every listing of a failing sensor is flagged" {
  expect open_tab("/").texts(css(".entry:has(.failing) .sensor-name"))
    == ["Rear suspension", "Rear suspension", "Brake pressure", "Brake pressure", "Oil pressure"]
}

// Twelve levels of 50 entries give the smallest share that there can be.
test "a share is exact even if it's too small for an Int to count" {
  set_time_limit(120s)
  outline = outline_of("(".repeat(11) + "-".repeat(50) + "){"-".repeat(49)}".repeat(11))
  tab = open_with(plan_of(outline, []))
  expect tab.texts(css("[data-entry='12'] .share")) == ["1/244140625000000000000"]
}

test "typing part of a name narrows the Add menu, which starts afresh each time" {
  tab = open_tab("/")
  tab.click("Add")
  expect tab.is_focused("Find what to add") and tab.count(role(:option)) == 14
  tab.type("Find what to add", "OIL")
  expect tab.texts(role(:option)) == ["Oil pressure", "Oil temperature"]
  tab.press("down")
  tab.press("enter")
  expect rows_of(tab)[20..] == ["Oil temperature 1/7"] and tab.is_focused("Add")

  tab.click("Add")
  expect tab.count(role(:option)) == 14
  tab.type("Find what to add", "ro")
  expect tab.texts(role(:option)) == ["Front suspension", "Throttle", "A group"]
  tab.type("Find what to add", "zz")
  tab.press("enter")
  expect tab.is_visible("No matches")
  tab.press("escape")
  expect not tab.is_visible("Find what to add") and rows_of(tab).size == 21
}

test "the keys of a field that finds a name don't change the outline" {
  tab = open_tab("/")
  tab.click(entry(5))
  field = each("Find a sensor", "Find what to add")
  if field == "Find what to add" { tab.click("Add") }
  for key in ["?", "delete", "backspace"] { tab.press_in(field, key) }
  expect rows_of(tab).size == 20 and tab.count(css(".help")) == 0
}
