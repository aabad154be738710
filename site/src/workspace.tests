import test_tabs { BrowserTab, css, open_tab }
import ./page_helpers {
  column_of, downloaded, enter, entry, first_step, open_with, rows_of, saved_plan, transmission_csv,
}
import ./rules/helpers { first_ids, first_version_text, outline_of, plan_of }
import ./rules/plan_file { to_text }

with test_tabs

test "the plan outlasts a reload" {
  tab = open_tab("/")
  tab.click(first_step)
  tab.reload()
  expect tab.is_visible("9 of 11 pass")
}

test "a plan that was kept before names were checked still opens, with its names mended" {
  tab = open_tab("/")
  tab.store(:local, "telemetry-plan", first_version_text(["Gear", "Gear", "idle", " "]))
  tab.reload()
  expect column_of(tab, "name") == "Gear, Gear 2, idle 2, Sensor 2"
  expect transmission_csv(tab).lines()[1..]
    == ["1,0,1,Gear", "2,1,2,Gear 2", "3,2,3,idle 2", "4,3,4,Sensor 2"]
}

test "two tabs that each add a sensor keep both, and neither can undo the other's" {
  (first, second) = (open_tab("/"), open_tab("/"))
  enter(first, "Link speed", "600")
  first.click("New sensor")
  second.click("New sensor")
  second.type("Name", "Yaw")
  second.click("Save")
  expect first.count(css("button[aria-label=Undo]:disabled")) == 1
  first.type("Name", "Pitch")
  first.click("Save")
  expect column_of(second, "name").ends_with("Fuel level, Yaw, Pitch")
}

test "two tabs can't give the same name to two sensors" {
  (first, second) = (open_tab("/"), open_tab("/"))
  first.click("New sensor")
  first.type("Name", "Yaw")
  second.click("Edit Gear")
  second.type("Name", "yaw")
  first.click("Save")
  second.click("Save")
  expect second.is_visible("That name is taken.")
  expect column_of(first, "name").contains(", Gear, ") and column_of(first, "name").ends_with("Yaw")
}

test "a form that's left open doesn't put back a need that another tab has changed" {
  (first, second) = (open_tab("/"), open_tab("/"))
  first.click("Edit Gear")
  enter(second, "Longest gap for Gear", "20")
  first.click("Save")
  expect first.value("Longest gap for Gear") == "20.0"
  expect first.has_text(css("dialog .alert"), "Another tab has changed this sensor.")
}

test "a form that's left open can't replace or delete the sensor that has taken its channel" {
  (first, second) =
    (open_with(Plan { ..examples.race_day(), used_ids: first_ids(255) }), open_tab("/"))
  first.click("Edit Gear")
  second.click("Edit Gear")
  second.click("Delete sensor")
  second.click("New sensor")
  second.type("Name", "Yaw")
  second.click("Save")
  first.click(each("Save", "Delete sensor"))
  expect column_of(second, "name").ends_with("Fuel level, Yaw")
  expect first.has_text(css("dialog .alert"), "Another tab has changed this sensor.")
}

test "saving a sensor that another tab has deleted brings it back, with no turns" {
  (first, second) = (open_tab("/"), open_tab("/"))
  first.click("Edit Gear")
  second.click("Edit Gear")
  second.click("Delete sensor")
  expect first.value("Channel number") == "12"
  first.click("Save")
  expect column_of(second, "name").ends_with("Fuel level, Gear")
  expect column_of(second, "channel").ends_with(", 11, 12")
  expect column_of(second, "passes").ends_with("Never sent")
}

test "a form that's left open doesn't rename, or add to, a group that has taken its group's id" {
  tab = open_tab("/")
  (menu, item, field, button) = each(
    ("More changes", "Rename…", "Group name", "Rename"),
    ("Add", "A new sensor…", "Name", "Save"),
  )

  tab.click(entry(4))
  tab.click(menu)
  tab.click(item)
  tab.type(field, "Clutch")
  tab.store(:local, "telemetry-plan", to_text(plan_of(outline_of("aaa(a)"), [(1, 1)])))
  tab.click(button)
  expect rows_of(tab) == ["a 1/4", "a 1/4", "a 1/4", "Group 4 1/4", "a 1/4"]
  expect tab.is_visible("Another tab has changed Driver, so it was left alone.")
}

// A tab that's frozen, or that was left by a link and come back to, can miss another's save.
test "a tab that has missed another's save shows that plan, and doesn't overwrite it" {
  tab = open_tab("/")
  theirs = to_text(plan_of(outline_of("ab"), [(1, 1), (1, 1)]))
  tab.store(:local, "telemetry-plan", theirs, is_heard: false)
  enter(tab, "Link speed", "600")
  expect tab.stored(:local, "telemetry-plan") == theirs
  expect rows_of(tab) == ["a 1/2", "b 1/2"]
  enter(tab, "Link speed", "2000")
  expect tab.is_visible("2 slots in 1 ms, and then it repeats")
}

// The clicks of each control that changes Race day, while Driver is picked.
const controls: List<Text> = [
  "Remove",
  "List again",
  "Move later",
  "Add; A group",
  "Add; An idle slot",
  "Add; A new sensor…; Save",
  "More changes; Put in a new group",
  "More changes; Replace with an idle slot",
  "More changes; Ungroup",
  "More changes; Rename…; Rename",
  "New sensor; Save",
  "Edit Gear; Save",
  "Edit Gear; Delete sensor",
  "Apply: Swap Rear suspension with Car (turns 1 and 6 of Radio link).",
  "Rebuild from the needs",
  "Use 1,080 slots/s",
  "Import a list; Import",
]

// Fills in any form on the way.
fn click_through(tab: BrowserTab, clicks: Str) {
  for target in clicks.split_text("; ") {
    if target is "Save" | "Rename" { tab.type(css("dialog [autofocus]"), "Clutch") }
    if target == "Import" {
      tab.type(css("textarea"), "sensor,min_rate_hz,max_gap_ms\nClutch,1,1\nGear,1,1")
    }

    tab.click(target)
  }
}

test "no control saves over a plan that its tab hasn't shown, or says that it has done its work" {
  set_time_limit(240s)

  // Here the plan has a history, and isn't an example, so the page asks before replacing it.
  all = controls + [
    "Undo",
    "Redo",
    "Start from; A blank plan; Replace without saving",
    "Start from; A blank plan; Save as a file, then replace",
  ]
  clicks = all[each(0..all.size)]
  tab = open_tab("/")
  for speed in ["501", "502"] { enter(tab, "Link speed", speed) }
  tab.click("Undo")
  tab.click(entry(4))
  theirs = to_text(plan_of(outline_of("ab"), [(1, 1), (1, 1)]))
  tab.store(:local, "telemetry-plan", theirs, is_heard: false)
  click_through(tab, clicks)
  expect tab.stored(:local, "telemetry-plan") == theirs and rows_of(tab) == ["a 1/2", "b 1/2"]
  expect tab.has_text(css("body"), "Another tab has changed the plan, so that wasn't done.")
  expect tab.count(css("button:is([aria-label=Undo], [aria-label=Redo]):disabled")) == 2
  expect not tab.has_text(css("body"), "is deleted")
    and not tab.has_text(css("body"), "is imported")
    and not tab.has_text(css("body"), "brings back")
}

test "whatever a control does, one Undo takes it all back, and one Redo does it all again" {
  set_time_limit(180s)
  tab = open_tab("/")
  for clicks in controls + ["Start from; A blank plan"] {
    tab.click(entry(4))
    click_through(tab, clicks)
    changed = saved_plan(tab)
    tab.click("Undo")
    expect tab.is_disabled("Undo")
    expect saved_plan(tab) == examples.race_day() and changed != examples.race_day()
    tab.click("Redo")
    expect saved_plan(tab) == changed and tab.is_disabled("Redo")
    tab.click("Undo")
  }
}

test "an edit that would pass the outline's limit is refused with a reason, and changes nothing" {
  tab = open_with(plan_of(outline_of("-".repeat(600)), []))
  tab.click(entry(1))
  tab.click("List again")
  expect tab.is_visible("An outline can have 600 entries, in 12 levels.")
  expect tab.is_visible("600 slots in 600 ms, and then it repeats") and tab.is_disabled("Undo")
}

test "a new sensor that the outline has no room to list is kept, and the page says why" {
  tab = open_with(plan_of(outline_of("-".repeat(600)), []))
  tab.click("Add")
  tab.click("A new sensor…")
  tab.type("Name", "Yaw")
  tab.click("Save")
  expect tab.is_visible("An outline can have 600 entries, in 12 levels.")
  expect column_of(tab, "name") == "Yaw" and column_of(tab, "passes") == "Never sent"
}

test "the page says so when what was saved can't be read, and works when nothing can be saved" {
  tab = open_tab("/")
  tab.store(:local, "telemetry-plan", "\{}")
  tab.reload()
  expect tab.has_text(css(".app > .alert"), "couldn't be read")
  tab.set_storage_full(true)
  tab.click(first_step)
  expect tab.is_visible("9 of 11 pass")

  // Changes that couldn't be saved aren't taken for another tab's, and are saved once there's room.
  enter(tab, "Link speed", "1000")
  expect tab.is_visible("11 of 11 pass")
  tab.click("Undo")
  expect tab.is_visible("9 of 11 pass")
  tab.set_storage_full(false)
  enter(tab, "Link speed", "501")
  tab.reload()
  expect tab.is_visible("9 of 11 pass") and tab.value("Link speed") == "501"
}

test "a plan that a later version of the page saved can be rescued as a file" {
  tab = open_tab("/")
  later = to_text(plan_of(outline_of("a"), [(1, 1)])).replace(`version":4`, `version":5`)
  tab.store(:local, "telemetry-plan", later)
  tab.reload()
  expect tab.has_text(css(".app > .alert"), "Your first change will replace it.")
  tab.click("Save it as a file")
  expect downloaded(tab, "unread-telemetry-plan.json") == later
}

test "whatever was saved, and whenever it came, it's either opened or offered byte for byte" {
  sound = to_text(plan_of(outline_of("ab"), [(1, 1), (1, 1)]))
  text = each(sound, sound.first_bytes(50), sound.replace(`"b"`, `"a"`), "é\r\n")
  tab = open_tab("/")
  tab.store(:local, "telemetry-plan", text)
  if each(false, true) { tab.reload() }
  if text == sound {
    expect rows_of(tab) == ["a 1/2", "b 1/2"] and not tab.is_visible("Save it as a file")
  } else {
    tab.click("Save it as a file")
    expect downloaded(tab, "unread-telemetry-plan.json") == text
  }
}

test "Undo goes back 200 changes, and no further" {
  set_time_limit(300s)
  tab = open_with(plan_of(outline_of(""), []))
  tab.focus("Link speed")
  for speed in 1..=201 { enter(tab, "Link speed", "{speed}") }
  tab.focus("Undo")
  for _ in 0..199 { tab.press("control+z") }
  expect tab.value("Link speed") == "2"
  tab.click("Undo")
  expect tab.value("Link speed") == "1" and tab.is_disabled("Undo")
}
