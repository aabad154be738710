import test_tabs { BrowserTab, css, open_tab }
import ../page_helpers {
  column_of, downloaded, enter, exported_list, import_pasted, paste_list, saved_plan,
}
import ../rules/examples

with test_tabs

const delete_box = "Delete sensors that are missing from the list"

const changes = """
  Sensor,Notes,max_gap_ms,min_rate_hz,Channel
  GEAR,,40,5,
  Yaw,"new, on the floor",25,50,
  Clutch,,100,10,12
  Rear suspension,,8,150,2
  """

const the_nine: List<Text> = [
  "Front suspension", "Brake pressure", "Steering angle", "Throttle", "Engine speed",
  "Tyre pressure", "Oil pressure", "Oil temperature", "Fuel level",
]

fn tally(tab: BrowserTab) -> Text { tab.texts(css(".tally")).join("") }

fn transmission_csv(tab: BrowserTab) -> Text {
  tab.click("Export")
  tab.click("Download")
  tab.click("Close")
  downloaded(tab, "transmission-table.csv")
}

fn offered_channel(tab: BrowserTab) -> Text {
  tab.click("New sensor")
  channel = tab.value("Channel number")
  tab.click("Cancel")
  channel
}

test "an import does what its preview showed, moves no slot, and is one step for Undo" {
  set_time_limit(120s)
  tab = open_tab("/")
  table = transmission_csv(tab)
  paste_list(tab, changes)
  expect tally(tab) == "2 new, 2 changed, 0 unchanged, 9 missing"
  expect tab.texts(css(".added li")) == [
    "Clutch channel 12 rate 10 Hz, gap 100 ms Never sent",
    "Yaw channel 13 rate 50 Hz, gap 25 ms Never sent",
  ]
  expect tab.texts(css(".changed li")) == [
    "Rear suspension channel 2 gap 6 → 8 ms Fails gap → Pass",
    "Gear channel 7 gap 200 → 40 ms Pass → Fails gap",
  ]
  expect tab.is_visible("Missing from the list, and will stay")
  expect tab.texts(css(".missing li")) == the_nine and saved_plan(tab) is none

  tab.click("Import")
  expect tab.is_visible("8 of 13 pass") and column_of(tab, "name").contains(", Gear, ")
  expect transmission_csv(tab) == table
  tab.click("Undo")
  expect saved_plan(tab) == examples.race_day() and tab.is_disabled("Undo")
  expect offered_channel(tab) == "12"
}

test "with the box ticked, the missing sensors are deleted, and their turns go idle" {
  tab = open_tab("/")
  paste_list(tab, changes)
  tab.click(delete_box)
  expect tab.is_visible("Missing from the list, and will be deleted. Their turns go idle")
  expect tab.texts(css(".missing li")) == the_nine
  tab.click("Import")
  expect column_of(tab, "channel") == "2, 7, 12, 13" and tab.is_visible("1 of 4 pass")
  expect tab.is_visible("72 slots in 144 ms, and then it repeats")
  expect column_of(tab, "share") == "1/3, 1/24, 0, 0"
  expect tab.is_visible("Sensors 3/8 + idle 5/8 = 1 link") and offered_channel(tab) == "14"
}

test "Escape and Cancel import nothing, and forget the list and the box" {
  tab = open_tab("/")
  paste_list(tab, changes)
  tab.click(delete_box)
  if each(false, true) { tab.press("escape") } else { tab.click("Cancel") }
  expect saved_plan(tab) is none and tab.count(css("dialog")) == 0
  tab.click("Import a list")
  expect tab.value(css("textarea")) == "" and not tab.is_checked(delete_box)
  expect tab.has_text(css("dialog"), "channel,sensor,min_rate_hz,max_gap_ms")
  expect tab.is_disabled("Import")
}

test "nothing is imported once another tab has changed the plan, even back again" {
  set_time_limit(120s)
  (speeds, last) = each(("700", 700), ("700 500", 500))
  (first, second) = (open_tab("/"), open_tab("/"))
  paste_list(first, changes)
  for speed in speeds.split(' ') { enter(second, "Link speed", speed) }
  first.click(delete_box)
  first.click("Import")
  expect first.is_visible("Another tab has changed the plan, so that wasn't done.")
  expect saved_plan(first) == Plan { ..examples.race_day(), link: last }
  expect first.value("Link speed") == "{last}" and not first.is_visible("The list is imported.")

  // A new preview is of the plan as it is now.
  import_pasted(first, changes)
  expect saved_plan(first)?.link == last and saved_plan(first)?.sensors.size == 13
  expect first.is_visible("The list is imported.")
}

test "a plan's own list changes nothing, and gives a blank plan the same sensors" {
  set_time_limit(120s)
  tab = open_tab("/")
  list = exported_list(tab)
  paste_list(tab, list)
  expect tally(tab) == "0 new, 0 changed, 11 unchanged, 0 missing"
  tab.click("Import")
  expect tab.is_disabled("Undo") and tab.is_visible("The list changed nothing.")

  tab.click("Start from")
  tab.click("A blank plan")
  import_pasted(tab, list)
  again = exported_list(tab)
  expect again.lines()[7] == "7,Gear,5,200,0,,Never sent"
  expect again.lines().map(line => line.split(',').list()[..4].join(","))
    == list.lines().map(line => line.split(',').list()[..4].join(","))
}
