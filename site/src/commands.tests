import test_tabs { BrowserTab, css, open_tab, role }
import ./page_helpers { column_of, entry, rows_of, saved_plan }
import ./rules/edits { Edit }
import ./rules/examples

with test_tabs

test "the keys that the help lists do what it says" {
  tab = open_tab("/")
  tab.press("?")
  expect tab.is_visible("List an entry again")
  expect tab.has_text(css(".help"), "While the focus is on a row of the outline, Delete and Ctrl+D")
  tab.click("Close")
  tab.click(entry(1))
  tab.press("control+d")
  expect rows_of(tab)[..2] == ["Rear suspension 1/7", "Rear suspension 1/7"]
  tab.press("control+z")
  expect rows_of(tab).size == 20
  tab.press("control+shift+z")
  tab.press("delete")
  expect rows_of(tab).size == 20
  tab.click(entry(1))
  tab.press("alt+shift+down")
  expect rows_of(tab)[..2] == ["Front suspension 1/6", "Rear suspension 1/6"]
  tab.press("control+enter")
  expect tab.is_visible("Pause")
}

test "Delete in a field leaves the picked entry alone" {
  tab = open_tab("/")
  tab.click(entry(1))
  tab.press_in("Link speed", "delete")
  expect rows_of(tab).size == 20
}

fn top_level(tab: BrowserTab) -> Text {
  tab.texts(css("[aria-level='1'] .entry > :first-child")).join(", ")
}

test "Delete and Ctrl+D act on the row that Down has reached" {
  (key, names, shares) = each(
    ("delete", "Rear suspension, Rear suspension, Driver, Front suspension, Car", "1/5, 2/5,"),
    (
      "control+d",
      "Rear suspension, Front suspension, Front suspension, Rear suspension, Driver, Front suspension, Car",
      "3/7, 2/7,",
    ),
  )

  tab = open_tab("/")
  tab.click(entry(1))
  tab.press("down")
  tab.press(key)
  expect top_level(tab) == names and column_of(tab, "share").starts_with(shares)
}

// The entry that a screen reader is told has the focus.
fn focused_entry(tab: BrowserTab) -> Int {
  row = tab.attribute(css("[role=tree]:focus"), "aria-activedescendant") else panic("a row has it")
  tab.attribute(css("[id='{row}'] .entry"), "data-entry")?.to_int() else panic("each has an id")
}

// Each walk goes on from where Undo left the last. Some close a group, or change the outline.
test "however the focus got to a row, the keys change that row and no other" {
  set_time_limit(120s)
  key = each("delete", "control+d")
  tab = open_tab("/")
  tab.focus(css("[role=tree]"))
  for walk in [
    "down",
    "enter end",
    "home d left down",
    "space up",
    "c right right",
    "enter g left",
    "enter delete",
    "control+d up up",
    "alt+shift+down down",
  ] {
    for step in walk.split(' ') { tab.press(step) }
    (before, id) = (saved_plan(tab) else examples.race_day(), focused_entry(tab))
    tab.press(key)
    change = if key == "delete" { Edit.remove(id) } else { Edit.repeat(id) }
    expect saved_plan(tab)?.outline == edits.edited(before.outline, change)
    tab.press("control+z")
  }
}

test "outside the outline, the keys act on the picked row" {
  (key, names) = each(
    ("delete", "Front suspension, Rear suspension, Driver,"),
    ("control+d", "Rear suspension, Rear suspension, Front suspension, Rear suspension, Driver,"),
  )

  tab = open_tab("/")
  tab.click(entry(1))
  tab.press("down")
  tab.press_in("Play", key)
  expect top_level(tab).starts_with(names)
}

test "holding Delete removes one row" {
  tab = open_tab("/")
  tab.click(entry(1))
  tab.key_down("delete")
  tab.key_repeat("delete")
  tab.key_up("delete")
  expect rows_of(tab).size == 19
}

// A group's arrow is just before its name.
fn toggle_fold(tab: BrowserTab, group: Int) {
  tab.click(css("[role=treeitem]:has([data-entry='{group}']) > :first-child"))
}

test "Delete and Ctrl+D leave a picked row alone while a folded group hides it" {
  tab = open_tab("/")
  tab.click(entry(7))
  toggle_fold(tab, 4)
  expect not tab.is_visible(entry(7))
  tab.click(role(:button, "Gear"))
  tab.press(each("delete", "control+d"))
  expect saved_plan(tab) is none and tab.is_disabled("Undo")

  toggle_fold(tab, 4)
  tab.click(entry(7))
  tab.press("delete")
  expect saved_plan(tab)?.outline == edits.edited(examples.race_day().outline, :remove(7))
}

const row_tools: List<Text> = [
  "Move earlier", "Move later", "Promote out of its group", "Demote into the group above",
  "List again", "Remove", "More changes",
]

// The window has to be tall enough for every row to be drawn.
fn expect_tools_to_follow_what_shows(tab: BrowserTab) {
  if tab.is_visible(css("[role=treeitem][aria-selected=true]")) {
    expect tab.is_enabled("Remove")
    return
  }

  before = saved_plan(tab)
  for key in ["delete", "control+d"] { tab.press_in("Play", key) }
  expect saved_plan(tab) == before and row_tools.all(tool => tab.is_disabled(tool))
  tab.click("Add")
  expect tab.is_visible("To the end of Radio link")
  tab.press("escape")
}

// A number picks that row, and one with a dash folds or unfolds it. Driver is 4, and holds 5 to 8.
// Car is 10, and holds Fluids, which is 12 and holds 13 to 15.
test "however a row comes to be hidden or shown, keys and buttons act only on a pick that shows" {
  set_time_limit(240s)
  walk = each(
    "7, -4, -4, -10, -4",
    "13, -12, -10, -10, -12, -10",
    "12, -10, -10, -12",
    "14, left, left, left, left, right",
    "-4, 9, Demote into the group above, -4, Undo, Redo, -4",
    "7, Promote out of its group, -4, Undo, -4, Redo",
    "7, List again, Undo, -4, Redo, -4, Undo",
  )

  tab = open_tab("/")
  tab.resize(1366, 1200)
  for step in walk.split_text(", ") {
    match step.to_int() {
      some(id) => if id > 0 { tab.click(entry(id)) } else { toggle_fold(tab, -id) }
      none if step is "left" | "right" => tab.press_in(css("[role=tree]"), step)
      none => tab.click(step)
    }

    expect_tools_to_follow_what_shows(tab)
  }
}
