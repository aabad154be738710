import test_tabs { BrowserTab, css, open_tab }
import ../page_helpers {
  add_named, delete_named, open_saved, open_with, column_of, downloaded, enter, exported_list,
  import_pasted, paste_list, saved_plan, transmission_csv,
}
import ../rules/examples
import ../rules/helpers { renamed, second_version_text }
import ../rules/outline { Name }

with test_tabs

const delete_box = "Delete sensors that are missing from the list"

const changes = """
  Sensor,Notes,max_gap_ms,min_rate_hz,Channel
  GEAR,,40,5,
  Yaw,"new, on the floor",25,50,
  Clutch,,100,10,12
  Rear suspension,,8,150,2
  """

const the_nine: List<Text> = [
  "Front suspension", "Brake pressure", "Steering angle", "Throttle", "Engine speed",
  "Tyre pressure", "Oil pressure", "Oil temperature", "Fuel level",
]

fn tally(tab: BrowserTab) -> Text { tab.texts(css(".tally")).join("") }

fn offered_channel(tab: BrowserTab) -> Text {
  tab.click("New sensor")
  channel = tab.value("Channel number")
  tab.click("Cancel")
  channel
}

test "an import does what its preview showed, moves no slot, and is one step for Undo" {
  set_time_limit(120s)
  tab = open_tab("/")
  table = transmission_csv(tab)
  paste_list(tab, changes)
  expect tally(tab) == "2 new, 2 changed, 0 unchanged, 9 missing"
  expect tab.texts(css(".added li")) == [
    "Clutch channel 12 rate 10 Hz, gap 100 ms Never sent",
    "Yaw channel 13 rate 50 Hz, gap 25 ms Never sent",
  ]
  expect tab.texts(css(".changed li")) == [
    "Rear suspension channel 2 gap 6 → 8 ms Fails gap → Pass",
    "Gear channel 7 gap 200 → 40 ms Pass → Fails gap",
  ]
  expect tab.is_visible("Missing from the list, and will stay")
  expect tab.texts(css(".missing li")) == the_nine and saved_plan(tab) is none

  tab.click("Import")
  expect tab.is_visible("8 of 13 pass") and column_of(tab, "name").contains(", Gear, ")
  expect transmission_csv(tab) == table
  tab.click("Undo")
  expect saved_plan(tab) == examples.race_day() and tab.is_disabled("Undo")
  expect offered_channel(tab) == "12"
}

test "with the box ticked, the missing sensors are deleted, and their turns go idle" {
  tab = open_tab("/")
  paste_list(tab, changes)
  tab.click(delete_box)
  expect tab.is_visible("Missing from the list, and will be deleted. Their turns go idle")
  expect tab.texts(css(".missing li")) == the_nine
  tab.click("Import")
  expect column_of(tab, "channel") == "2, 7, 12, 13" and tab.is_visible("1 of 4 pass")
  expect tab.is_visible("72 slots in 144 ms, and then it repeats")
  expect column_of(tab, "share") == "1/3, 1/24, 0, 0"
  expect tab.is_visible("Sensors 3/8 + idle 5/8 = 1 link") and offered_channel(tab) == "14"
}

test "Escape and Cancel import nothing, and forget the list and the box" {
  tab = open_tab("/")
  paste_list(tab, changes)
  tab.click(delete_box)
  if each(false, true) { tab.press("escape") } else { tab.click("Cancel") }
  expect saved_plan(tab) is none and tab.count(css("dialog")) == 0
  tab.click("Import a list")
  expect tab.value(css("textarea")) == "" and not tab.is_checked(delete_box)
  expect tab.has_text(css("dialog"), "channel,sensor,min_rate_hz,max_gap_ms")
  expect tab.is_disabled("Import")
}

test "nothing is imported once another tab has changed the plan, even back again" {
  set_time_limit(120s)
  (speeds, last) = each(("700", 700), ("700 500", 500))
  (first, second) = (open_tab("/"), open_tab("/"))
  paste_list(first, changes)
  for speed in speeds.split(' ') { enter(second, "Link speed", speed) }
  first.click(delete_box)
  first.click("Import")
  expect first.is_visible("Another tab has changed the plan, so that wasn't done.")
  expect saved_plan(first) == Plan { ..examples.race_day(), link: last }
  expect first.value("Link speed") == "{last}" and not first.is_visible("The list is imported.")

  // A new preview is of the plan as it is now.
  import_pasted(first, changes)
  expect saved_plan(first)?.link == last and saved_plan(first)?.sensors.size == 13
  expect first.is_visible("The list is imported.")
}

test "a plan's own list changes nothing, and gives a blank plan the same sensors" {
  set_time_limit(120s)
  tab = open_tab("/")
  list = exported_list(tab)
  paste_list(tab, list)
  expect tally(tab) == "0 new, 0 changed, 11 unchanged, 0 missing"
  tab.click("Import")
  expect tab.is_disabled("Undo") and tab.is_visible("The list changed nothing.")

  tab.click("Start from")
  tab.click("A blank plan")
  import_pasted(tab, list)
  again = exported_list(tab)
  expect again.lines()[7] == "7,Gear,5,200,0,,Never sent"
  expect again.lines().map(line => line.split(',').list()[..4].join(","))
    == list.lines().map(line => line.split(',').list()[..4].join(","))
}

fn refusal(tab: BrowserTab) -> Text {
  expect tab.is_disabled("Import")
  tab.texts(css("dialog .alert.danger")).join("")
}

test "every faulty row is shown at once, and nothing can be imported" {
  tab = open_tab("/")
  delete_named(tab, "Gear")
  list = """
    channel,sensor,min_rate_hz,max_gap_ms
    7,Yaw,50,25
    ,Throttle,7.96,60

    20,Brake pressure,40,25
    ,idle,1,100
    ,Lambda,20,100
    ,lambda,20,50
    256,Water,1,1000
    6,RPM,20,50
    """
  paste_list(tab, list)
  expect refusal(tab) == "7 rows have faults, so nothing can be imported."
  expect tab.texts(css(".faults li")) == [
    "Row 2: Channel 7 has been used before, so a receiver may know it as another sensor.",
    "Row 3: min_rate_hz: A need is a number with at most one decimal place. Use a rate from 0 to 100,000 Hz.",
    "Row 5: Brake pressure is on channel 3.",
    "Row 6: That name is taken.",
    "Row 8: Row 7 has that name.",
    "Row 9: A channel is a whole number from 1 to 255.",
    "Row 10: Channel 6 is Engine speed's.",
  ]
}

test "a channel that's given twice and a name that's too long are each put in words" {
  tab = open_tab("/")
  rows = "20,Yaw,50,25\n20,Pitch,50,25\n,{"a".repeat(41)},1,100"
  paste_list(tab, "channel,sensor,min_rate_hz,max_gap_ms\n{rows}")
  expect refusal(tab) == "2 rows have faults, so nothing can be imported."
  expect tab.texts(css(".faults li"))
    == ["Row 3: Row 2 has that channel.", "Row 4: A name can have 40 characters."]
}

test "a list that's wrong as a whole is refused in words, whether or not the box is ticked" {
  tab = open_tab("/")
  tab.click("Import a list")
  if each(false, true) { tab.click(delete_box) }
  for (list, reason) in [
    ("sensor,min_rate_hz\nYaw,50", "The list has no max_gap_ms heading."),
    ("sensor,min_rate_hz,max_gap_ms", "The list has no sensor rows."),
    ("sensor,min_rate_hz,max_gap_ms,Sensor", "The list has the sensor heading more than once."),
    ("sensor,min_rate_hz,max_gap_ms\n\"Yaw,1,1", "Row 2 has a quote that isn't closed."),
  ] {
    tab.type(css("textarea"), list)
    expect refusal(tab) == reason
  }
}

fn choose_file(tab: BrowserTab, contents: [u8]) {
  tab.add_file("list.csv", "text/csv", contents)
  tab.type(css("dialog input[type=file]"), "list.csv")
}

test "a file that's empty, or isn't UTF-8, takes the place of the list before it" {
  tab = open_tab("/")
  paste_list(tab, changes)
  choose_file(tab, [0xd6, 'l'])
  expect refusal(tab).starts_with("That file isn't UTF-8 text.")
  choose_file(tab, "")
  expect refusal(tab) == "The list has no sensor rows."
}

const continental =
  "channel;sensor;min_rate_hz;max_gap_ms\r\n40;+5V rail;0,5;2000\r\n2;Brake, front;100;12,5\r\n"

test "a file with semicolons and decimal commas is read, and so are the same cells when pasted" {
  set_time_limit(120s)
  tab = open_with(examples.blank())
  tab.click("Import a list")
  choose_file(tab, "\u{feff}{continental}")
  tab.click("Import")
  from_file = saved_plan(tab)
  list = exported_list(tab)
  expect list.lines()[1..] == [
    `2,"Brake, front",100,12.5,0,,Never sent`,
    `"40","'+5V rail","0.5","2000","0","","Never sent"`,
  ]
  tab.click("Undo")
  import_pasted(tab, continental.replace(";", "\t"))
  expect saved_plan(tab) == from_file

  paste_list(tab, list)
  expect tally(tab) == "0 new, 0 changed, 2 unchanged, 0 missing"
  tab.type(css("textarea"), continental.replace("2000", "2,000"))
  expect tab.texts(css(".faults li")).join("").starts_with("Row 2: max_gap_ms: A need is a number")
  tab.type(css("textarea"), "channel,sensor,min_rate_hz,max_gap_ms\n40,+5V rail,0,5,2000")
  expect tab.texts(css(".faults li")) == ["Row 2: It has a filled cell beyond the headings."]
}

test "channels that a list or a form chose stay used, and leave those below them" {
  set_time_limit(120s)
  tab = open_with(examples.blank())
  import_pasted(tab, continental)
  expect offered_channel(tab) == "1"
  tab.click("New sensor")
  tab.type("Name", "Yaw")
  tab.type("Channel number", "200")
  tab.click("Save")
  delete_named(tab, "+5V rail")
  tab.reload()
  for name in ["Pitch", "Roll"] { add_named(tab, name) }
  expect column_of(tab, "channel") == "2, 200, 1, 3"

  tab.click("New sensor")
  tab.type("Name", "Clutch")
  for (channel, reason) in [("40", "has been used"), ("200", "is Yaw's"), ("0", "from 1 to 255")] {
    tab.type("Channel number", channel)
    tab.click("Save")
    expect tab.has_text(css("dialog .alert"), reason)
  }
}

test "the preview warns of each channel that's used again" {
  tab = open_saved(second_version_text([1, 254]))
  paste_list(tab, "sensor,min_rate_hz,max_gap_ms\na,1,1")
  expect tab.count(css("dialog .warning")) == 0
  tab.type(css("textarea"), "sensor,min_rate_hz,max_gap_ms\na,1,1\nb,1,1\nc,1,1")
  expect tab.texts(css("dialog .warning")) == [
    "This plan has used all 255 channels, so another sensor may have had channels 2, 3. Send the receiver a new export.",
  ]
}

test "pasted ditto marks refuse the list, and don't give one sensor another's needs" {
  tab = open_tab("/")
  paste_list(
    tab,
    "sensor\tunit\tmin_rate_hz\tmax_gap_ms\nFront suspension\t\"\t200\t5\nRear suspension\t\"\t100\t10",
  )
  expect tally(tab) == "" and refusal(tab).starts_with("Row 2 has a quoted cell that holds a tab")

  tab.type(
    css("textarea"),
    "sensor\tnotes\tmin_rate_hz\tmax_gap_ms\nGear\t\"Two\nlines\"\t10\t100\nThrottle\t12\" pipe\t15\t50",
  )
  expect tally(tab) == "0 new, 2 changed, 0 unchanged, 9 missing"
}

fn name_in_form(tab: BrowserTab) -> Text {
  tab.click("Edit Yaw rate")
  name = tab.value("Name")
  tab.click("Cancel")
  name
}

test "a line break in an imported name is one space, and a later list finds that sensor" {
  tab = open_tab("/")
  import_pasted(tab, "sensor,min_rate_hz,max_gap_ms\n\"Yaw\nrate\",50,25")
  expect saved_plan(tab)?.sensor(11)?.name == "Yaw rate" and name_in_form(tab) == "Yaw rate"
  paste_list(tab, "sensor,min_rate_hz,max_gap_ms\nYaw rate,50,20")
  expect tally(tab) == "0 new, 1 changed, 0 unchanged, 11 missing"
  tab.click("Import")
  expect tab.value("Longest gap for Yaw rate") == "20.0" and saved_plan(tab)?.sensors.size == 12
}

// The field that a list is pasted into turns every kind of line end into one kind.
test "a name that was saved with a line break is found by its own list, and without the break" {
  set_time_limit(120s)
  plan = renamed(examples.race_day(), 6, Name(each("Yaw\nrate", "Yaw\r\nrate")))
  tab = open_with(plan)
  paste_list(tab, exported_list(tab))
  tab.click(delete_box)
  expect tally(tab) == "0 new, 0 changed, 11 unchanged, 0 missing"
  tab.click("Import")
  expect saved_plan(tab) == plan and name_in_form(tab) == "Yaw rate"
  paste_list(tab, "sensor,min_rate_hz,max_gap_ms\nYaw rate,5,20")
  expect tally(tab) == "0 new, 1 changed, 0 unchanged, 10 missing"
}
