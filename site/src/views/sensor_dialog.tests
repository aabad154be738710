import test_tabs { BrowserTab, css, open_tab, role }
import ../page_helpers {
  add_named, c_header, column_of, delete_named, downloaded, entry, exported_list, import_pasted,
  open_file, open_saved, open_with, rows_of, transmission_csv,
}
import ../rules/examples
import ../rules/helpers { renamed, second_version_text, third_version_text, without }

with test_tabs

test "a new sensor needs a name of its own, and is never sent until it's listed" {
  tab = open_tab("/")
  tab.click("New sensor")
  tab.click("Save")
  expect tab.is_visible("Give the sensor a name.")
  tab.type("Name", "gear")
  tab.click("Save")
  expect tab.is_visible("That name is taken.")
  tab.type("Name", "Ride height")
  tab.type("Longest gap, in ms", "")
  tab.click("Save")
  expect tab.is_visible("Say how long a gap it allows.")
  tab.type("Longest gap, in ms", "150")
  tab.click("Save")
  expect tab.is_visible("8 of 12 pass") and column_of(tab, "passes").ends_with("Never sent")
  expect tab.value("Longest gap for Ride height") == "150.0"
}

test "a form with several faults names its channel's first, then its name's, rate's and gap's" {
  tab = open_tab("/")
  tab.click("New sensor")
  for field in [channel_field, "Lowest rate, in Hz", "Longest gap, in ms"] { tab.type(field, "x") }
  for (complaint, field, mended) in [
    ("A channel is a whole number", channel_field, "20"),
    ("Give the sensor a name.", "Name", "Yaw"),
    ("Use a rate from", "Lowest rate, in Hz", "1"),
    ("Use a gap from", "Longest gap, in ms", "1"),
  ] {
    tab.click("Save")
    expect tab.has_text(css("dialog .alert"), complaint)
    tab.type(field, mended)
  }

  tab.click("Save")
  expect column_of(tab, "channel").ends_with(", 11, 20")
}

test "a name that can't be seen, or that marks idle slots, is refused" {
  tab = open_tab("/")
  tab.click("Edit Gear")
  for (name, complaint) in [
    ("\u{a0}", "Give the sensor a name."),
    (" IDLE ", "That name is taken."),
    ("\u{200b} ", "Give the sensor a name."),
    ("\u{200e}", "Give the sensor a name."),
    ("idle\u{200b}", "That name is taken."),
  ] {
    tab.type("Name", name)
    tab.click("Save")
    expect tab.is_visible(complaint) and column_of(tab, "name").contains(", Gear, ")
  }
}

test "a name that the page would draw just like another sensor's is refused" {
  tab = open_tab("/")
  tab.click("New sensor")
  for name in ["Oil  pressure", "Oil\u{a0}pressure", "Gear\u{200b}"] {
    tab.type("Name", name)
    tab.click("Save")
    expect tab.is_visible("That name is taken.")
  }
}

test "a canceled form is forgotten, and deleting a sensor leaves its turns idle" {
  tab = open_tab("/")
  tab.click("Edit Gear")
  tab.type("Name", "Half typed")
  tab.press("escape")
  tab.click("Edit Gear")
  expect tab.value("Name") == "Gear"
  tab.click("Delete sensor")
  expect tab.is_visible("7 of 10 pass") and rows_of(tab)[15] == "Idle 1/24"
  expect tab.is_visible("Sensors 67/72 + idle 5/72 = 1 link")
  tab.click("Undo")
  expect rows_of(tab)[15] == "Gear 1/24"
}

test "a rate can be 0 but not blank, and a name with an accent is found without it" {
  tab = open_tab("/")
  tab.click("New sensor")
  tab.type("Name", "Débit")
  tab.type("Lowest rate, in Hz", "")
  tab.click("Save")
  expect tab.is_visible("Say what rate it needs, even if that's 0.")
  tab.type("Lowest rate, in Hz", "0")
  tab.click("Save")
  expect exported_list(tab).lines().last() == "12,Débit,0,250,0,,Never sent"

  tab.type("Find a sensor", "DEBIT")
  expect column_of(tab, "name") == "Débit"
  tab.click("Add")
  tab.type("Find what to add", "DEBIT")
  expect tab.texts(role(:option)) == ["Débit"]
}

fn color_in_form(tab: BrowserTab, name: Str) -> Text {
  tab.click("Edit {name}")
  hue = tab.value("Color")
  tab.click("Cancel")
  hue
}

test "a sensor's color outlasts a reload and an import, and isn't in the table" {
  set_time_limit(120s)
  tab = open_tab("/")
  table = transmission_csv(tab)
  tab.click("Edit Gear")
  tab.type("Color", "10")
  tab.click("Save")
  tab.reload()
  expect color_in_form(tab, "Gear") == "10" and transmission_csv(tab) == table
  import_pasted(tab, "sensor,min_rate_hz,max_gap_ms\nGear,6,200")
  expect tab.value("Lowest rate for Gear") == "6.0"
  expect color_in_form(tab, "Gear") == "10" and transmission_csv(tab) == table
}

test "saving an untouched form puts a name with a line break on one line, which can be undone" {
  tab = open_with(renamed(examples.race_day(), 6, "Yaw\nrate"))
  tab.click("Edit Yaw rate")
  tab.click("Save")
  expect exported_list(tab).lines()[7] == "7,Yaw rate,5,200,20.83,48,Pass"
  tab.click("Undo")
  expect exported_list(tab).contains("\"7\",\"Yaw\nrate\",\"5\",\"200\"")
}

test "a sensor that's made from the outline is listed there at once" {
  tab = open_tab("/")
  tab.click(entry(4))
  tab.click("Add")
  tab.click("A new sensor…")
  tab.type("Name", "Clutch")
  tab.click("Save")
  expect rows_of(tab)[8] == "Clutch 1/30"

  // The next form doesn't list its sensor there too.
  tab.click("Edit Gear")
  tab.click("Save")
  expect rows_of(tab).size == 21
}

test "a new sensor doesn't take a deleted one's channel, even after a reload" {
  tab = open_tab("/")
  delete_named(tab, "Gear")
  add_named(tab, "Yaw")
  header = c_header(tab)
  expect header.contains("TELEMETRY_12_YAW = 12,")
  expect not header.contains("TELEMETRY_7_") and not header.contains(" 7,")
  delete_named(tab, "Yaw")
  tab.reload()
  add_named(tab, "Clutch")
  expect c_header(tab).contains("TELEMETRY_13_CLUTCH = 13,")
}

// The form's channel, and any warning about it.
fn channel_notes(tab: BrowserTab) -> List<Text> {
  notes = tab.texts(css("dialog :is(.channel, .warning)"))
  if tab.is_visible(channel_field) { ["Channel {tab.value(channel_field)}"] + notes } else { notes }
}

const channel_field = "Channel number"

test "the form shows a sensor's channel, and Undo makes a new one's unused again" {
  tab = open_tab("/")
  tab.click("Edit Gear")
  expect channel_notes(tab) == ["Channel 7"]
  tab.click("Delete sensor")
  add_named(tab, "Yaw")
  tab.click("Undo")
  tab.click("New sensor")
  expect channel_notes(tab) == ["Channel 12"]
}

test "a plan's file remembers its used channels in another browser" {
  (home, away) = (open_tab("/"), open_tab("/", browser: "away"))
  add_named(home, "Yaw")
  delete_named(home, "Yaw")
  home.click("Save the plan as a file")
  open_file(away, downloaded(home, "telemetry-plan.json"))
  add_named(away, "Clutch")
  expect column_of(away, "channel").ends_with(", 11, 13")
}

test "a plan of version 2 exports as it did, and a new sensor comes after its highest channel" {
  tab = open_saved(second_version_text([1, 2, 5]))
  expect transmission_csv(tab).lines()[1..] == ["1,0,1,Probe 1", "2,1,2,Probe 2", "3,2,5,Probe 5"]
  tab.click("New sensor")
  expect channel_notes(tab) == ["Channel 6"]
}

const reuse_warning = "This plan has used all 255 channels, so another sensor may have had channel 2. Send the receiver a new export."

test "once every channel has been used, a new sensor's form warns before Save" {
  tab = open_saved(second_version_text([1, 255]))
  tab.click("New sensor")
  expect channel_notes(tab) == ["Channel 2", reuse_warning]
  tab.type("Name", "Yaw")
  tab.click("Save")
  expect column_of(tab, "channel") == "1, 255, 2"
  tab.click("Edit Yaw")
  expect channel_notes(tab) == ["Channel 2"]
}

test "an open form follows another tab that takes the last unused channel" {
  (first, second) = (open_saved(second_version_text([1, 254])), open_tab("/"))
  first.click("New sensor")
  expect channel_notes(first) == ["Channel 255"]
  add_named(second, "Pitch")
  expect channel_notes(first) == ["Channel 2", reuse_warning]
  first.type("Name", "Yaw")
  first.click("Save")
  expect column_of(second, "channel") == "1, 254, 255, 2"
}

test "adding a sensor from the outline is one step for Undo and for Redo" {
  tab = open_tab("/")
  tab.click("Add")
  tab.click("A new sensor…")
  tab.type("Name", "Yaw")
  tab.click("Save")
  tab.click("Undo")
  expect column_of(tab, "channel") == "1, 2, 3, 4, 5, 6, 7, 8, 9, 10, 11"
  expect rows_of(tab).size == 20 and tab.is_disabled("Undo")
  tab.click("Redo")
  expect column_of(tab, "name").ends_with(", Yaw")
    and column_of(tab, "channel").ends_with(", 11, 12")
  expect rows_of(tab)[20..] == ["Yaw 1/7"] and tab.is_disabled("Redo")
}

// Returns the form's complaints, which are none if the sensor was saved.
fn save_on(tab: BrowserTab, name: Str, channel: Str) -> List<Text> {
  tab.type("Name", name)
  tab.type(channel_field, channel)
  tab.click("Save")
  tab.texts(css("dialog .alert.danger"))
}

fn used(channel: Int) -> Text {
  "Channel {channel} has been used before, so a receiver may know it as another sensor."
}

test "a new sensor's channel can be chosen, which uses up none below it" {
  tab = open_tab("/")
  delete_named(tab, "Gear")
  tab.click("New sensor")
  expect save_on(tab, "Yaw", "7") == [used(7)]
  expect save_on(tab, "Yaw", "6") == ["Channel 6 is Engine speed's."]
  for typed in ["0", "256", "12.5", "x"] {
    expect save_on(tab, "Yaw", typed) == ["A channel is a whole number from 1 to 255."]
  }

  expect save_on(tab, "Yaw", " 200 ").is_empty()
  tab.click("New sensor")
  expect save_on(tab, "Pitch", "").is_empty()
  expect column_of(tab, "channel").ends_with(", 11, 200, 12")
}

test "a plan of version 3 still refuses the channel of a sensor that was deleted" {
  tab = open_saved(third_version_text(without(examples.race_day(), 10), 11))
  tab.click("New sensor")
  expect channel_notes(tab) == ["Channel 12"] and save_on(tab, "Yaw", "11") == [used(11)]
}

test "once every channel has been used, any free one can be chosen, with the warning" {
  tab = open_saved(second_version_text([1, 255]))
  tab.click("New sensor")
  expect save_on(tab, "Yaw", "255") == ["Channel 255 is Probe 255's."]
  tab.type(channel_field, "90")
  expect channel_notes(tab) == ["Channel 90", reuse_warning.replace("channel 2.", "channel 90.")]
  tab.click("Save")
  expect column_of(tab, "channel") == "1, 255, 90"
}

test "a channel or a name that another tab takes while the form is open is refused" {
  (first, second) = (open_tab("/"), open_tab("/"))
  first.click("New sensor")
  first.type(channel_field, "12")
  add_named(second, "Yaw")
  first.type("Name", "Pitch")
  first.click("Save")
  expect first.is_visible("Channel 12 is Yaw's.")
  expect save_on(first, "yaw", "13") == ["That name is taken."]
  expect column_of(second, "channel").ends_with(", 11, 12")
}
