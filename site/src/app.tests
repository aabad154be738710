import test_tabs { css, open_tab, role }
import ./page_helpers {
  add_named, column_of, delete_named, download_csv, enter, entry, export_tabs, exported_list,
  from_export, import_pasted, open_with, paste_list, rows_of, saved_plan, transmission_csv,
}
import ./rules/examples
import ./rules/helpers { outline_of, outline_with, plan_of, too_long, whole_car_needs }
import ./rules/outline { Item, group_of }
import ./rules/plan { Plan, max_sensors }
import ./rules/sensor { Hertz, Milliseconds }

with test_tabs

test "README.md's example runs as it's shown" {
  set_time_limit(120s)
  tab = open_tab("/")
  tab.click("Start from")
  tab.click("A blank plan")
  import_pasted(tab, """
    sensor,min_rate_hz,max_gap_ms
    Suspension,250,4
    Brake pressure,100,10
    Oil temperature,1,1000
    """)

  expect tab.is_visible("0 of 3 pass")
  tab.click("Rebuild from the needs")
  expect rows_of(tab)
    == ["Suspension 1/2", "Group 1 1/2", "Brake pressure 1/4", "Oil temperature 1/4"]
  expect tab.is_visible("4 slots in 8 ms, and then it repeats") and tab.is_visible("3 of 3 pass")
  expect transmission_csv(tab).lines() == [
    "slot,starts_at_ms,channel,sensor",
    "1,0,1,Suspension",
    "2,2,2,Brake pressure",
    "3,4,1,Suspension",
    "4,6,3,Oil temperature",
  ]
}

test "an outline that's too long to unroll has no table to export, until it's mended" {
  tab = open_with(plan_of(outline_of(too_long), [(1, 1)]))
  expect tab.is_visible("This outline takes more than 10,000 slots to repeat")
  expect from_export(tab, export_tabs) == ["Channel list"]
  tab.click(entry(2))
  tab.click("Remove")
  expect tab.is_visible("3,432 slots in 3432 ms, and then it repeats")
  expect from_export(tab, export_tabs) == ["CSV", "C header", "Channel list"]

  // There's no sequence to show then, so the sensors take its place.
  tab.click(role(:tab, "Sequence"))
  tab.click("Undo")
  expect tab.texts(css("[role=tab][aria-selected=true]")) == ["Channels"]
  expect tab.count(role(:tab)) == 1 and column_of(tab, "name") == "a"
}

// This has 36 sensors in groups of 5, 7, 11 and 13, so it repeats after 20,020 slots.
fn long_plan(needs: [(Hertz, Milliseconds)]) -> Plan {
  groups = [(0, 5), (5, 7), (12, 11), (23, 13)].map(((first, size)) => {
    Item.group(group_of("Group of {size}", List.filled_by(size, at => Item.sensor(first + at))))
  })

  plan_of(outline_with(groups), needs, names: List.filled_by(36, id => "Probe {id + 1}"))
}

fn distinct_needs() -> List<(Hertz, Milliseconds)> {
  List.filled_by(36, id => (Hertz(id), Milliseconds(100 + id)))
}

test "a cycle that's too long to measure still lists the sensors, and their needs can be changed" {
  set_time_limit(120s)
  tab = open_with(long_plan(distinct_needs()))
  expect tab.is_visible("This outline takes more than 10,000 slots to repeat")
  expect column_of(tab, "name") == List.filled_by(36, id => "Probe {id + 1}").join(", ")
  expect column_of(tab, "channel") == List.filled_by(36, id => "{id + 1}").join(", ")
  for id in 0..36 {
    expect tab.value("Lowest rate for Probe {id + 1}") == "{id}.0"
    expect tab.value("Longest gap for Probe {id + 1}") == "{100 + id}.0"
  }

  expect tab.texts(css(".channels th")) == ["Sensor", "Channel", "Needs", "Allows", "Edit"]
  expect tab.count(css(".badge, .budget, .failing")) == 0
    and from_export(tab, export_tabs) == ["Channel list"]
  enter(tab, "Longest gap for Probe 36", "52")
  tab.reload()
  expect tab.value("Longest gap for Probe 36") == "52.0"

  tab.focus(css("[role=tree]"))
  for key in ["end", "enter"] { tab.press(key) }
  tab.click("Add")
  tab.click("An idle slot")
  expect tab.is_visible("3,080 slots in 3080 ms, and then it repeats")
  expect from_export(tab, export_tabs) == ["CSV", "C header", "Channel list"]
  expect column_of(tab, "gap").ends_with(", 56 ms")
    and column_of(tab, "passes").ends_with("Fails both")
}

test "a cycle that's too long to measure has a list to export, change and import" {
  set_time_limit(120s)
  plan = long_plan(distinct_needs())
  tab = open_with(plan)
  list = exported_list(tab)
  expect list.lines()[1..].join(" ")
    == List.filled_by(36, id => "{id + 1},Probe {id + 1},{id},{100 + id},,,").join(" ")
  paste_list(tab, list.replace("Probe 3,2,", "Probe 3,2.5,"))
  expect tab.is_visible("0 new, 1 changed, 35 unchanged, 0 missing")
  expect tab.texts(css(".changed li")) == ["Probe 3 channel 3 rate 2 → 2.5 Hz"]
  tab.click("Import")
  expect saved_plan(tab)?.outline == plan.outline and saved_plan(tab)?.sensor(2)?.min_rate == 2.5
}

test "a cycle that's too long to measure can be rebuilt, with or without a table size" {
  set_time_limit(120s)
  (size, notes): (Text, List<Text>) = each(
    ("", ["36 slots in 36 ms, and then it repeats", "36 of 36 pass"]),
    (
      "256",
      [
        "256 slots in 256 ms, and then it repeats",
        "36 of 36 pass",
        "Measuring the table of 256 slots. One cycle takes 36.",
      ],
    ),
  )

  tab = open_with(long_plan(List.filled(36, (1, 1000))))
  tab.click("Export")
  enter(tab, "Table size", size)
  expect tab.texts(css(".export .alert")) == [
    "The cycle is too long to measure, so this list has no figures or verdicts, and the transmission table can't be exported.",
  ]

  tab.click("Close")
  tab.click(css(".too-long button", text: "Rebuild from the needs"))
  expect tab.texts(css(".lap header p")) == notes and tab.count(css(".too-long")) == 0
  tab.click("Undo")
  expect tab.is_visible("This outline takes more than 10,000 slots to repeat")
}

test "whatever the outline, every sensor is listed, and can be added, edited and deleted" {
  set_time_limit(120s)
  all_idle = too_long.replace("a", "-")
  outline = each("", "a(b-)", all_idle.replace("(---)", "(ab-)"), all_idle)
  tab = open_with(plan_of(outline_of(outline), [(1, 1), (1, 1)]))
  expect column_of(tab, "name") == "a, b"
  delete_named(tab, "a")
  add_named(tab, "Yaw")
  tab.click("Edit b")
  tab.type("Name", "Pitch")
  tab.click("Save")
  expect column_of(tab, "name") == "Pitch, Yaw" and column_of(tab, "channel") == "2, 3"
}

test "the page fits a phone, a tablet and a laptop" {
  tab = open_tab("/")
  for width in [360, 820, 1024, 1280, 1366] {
    tab.resize(width, 800)
    expect not tab.overflows_horizontally(css("html"))
    expect not tab.overflows_horizontally(css(".channels"))
  }
}

test "every field for a number says what it takes, whatever is wrong with an entry" {
  set_time_limit(180s)
  (field, form, takes, range) = each(
    ("Lowest rate for Gear", "", "at most one decimal place", "from 0 to 100,000 Hz"),
    ("Longest gap for Gear", "", "at most one decimal place", "from 0.1 to 600,000 ms"),
    ("Lowest rate, in Hz", "Edit Gear", "at most one decimal place", "from 0 to 100,000 Hz"),
    ("Longest gap, in ms", "New sensor", "at most one decimal place", "from 0.1 to 600,000 ms"),
    ("Link speed", "", "a whole number", "from 1 to 100,000"),
  )

  tab = open_tab("/")
  for typed in ["7.96", "0.001", "-1", "600001", "fast"] {
    if form != "" {
      tab.click(form)
      tab.type("Name", "Yaw")
    }

    enter(tab, field, typed)
    said = tab.texts(css(".toast, dialog .alert"))
    expect said.size == 1 and said[0].contains(takes) and said[0].contains(range)
    expect not tab.has_text(css("body"), "isn't valid")
    expect tab.stored(:local, "telemetry-plan") is none
    tab.click(if form == "" { css(".toast button") } else { "Cancel" })
  }
}

fn in_turn(count: Int) -> List<Item> { List.filled_by(count, at => Item.sensor(at % max_sensors)) }

// This has the most sensors that a plan can.
fn full_plan(items: [Item]) -> Plan {
  names = List.filled_by(max_sensors, id => "Sensor with a long name, number {id + 1}")
  plan_of(outline_with(items), List.filled(max_sensors, (20, 80)), names: names)
}

// This has the most entries too, and the longest cycle allowed, and nearly every sensor fails.
test "the largest plan can be edited and exported" {
  set_time_limit(120s)
  groups = [400, 125, 25, 40, 5].map(size => Item.group(group_of("Group of {size}", in_turn(size))))
  tab = open_with(full_plan(groups))
  expect tab.is_visible("10,000 slots in 10000 ms, and then it repeats")
  expect tab.is_visible("A plan can have 120 sensors.")
  tab.click(entry(2))
  tab.click("Move later")
  rows = transmission_csv(tab).lines()
  expect rows.size == 10_001 and rows[1] == `1,0,2,"Sensor with a long name, number 2"`
}

test "the most sensors fill the largest table, whose last cycle is cut short" {
  set_time_limit(120s)
  tab = open_with(Plan { ..full_plan(in_turn(600)), link: 2400 })
  expect tab.is_visible("120 of 120 pass")
  tab.click("Export")
  enter(tab, "Table size", "10,000")

  // Only the first 40 get an 84th turn, and 83 make 19.92 Hz.
  expect tab.count(css(".cut-short li")) == 80
  rows = download_csv(tab).lines()
  expect rows.size == 10_001
    and rows.last() == `10000,4166.25,40,"Sensor with a long name, number 40"`
}

test "a whole car is imported, rebuilt, searched and exported, and has no room for more" {
  set_time_limit(800s)
  (headings, needs) = ("sensor,min_rate_hz,max_gap_ms\n", whole_car_needs())
  list = headings + List.filled_by(120, at => "S{at + 1},{needs[at].0},{needs[at].1}\n").join("")
  tab = open_with(Plan { ..examples.blank(), link: 4000 })
  import_pasted(tab, list)
  expect tab.is_visible("0 of 120 pass") and tab.count(css(".step")) > 0
  tab.click("Rebuild from the needs")
  expect tab.is_visible("120 of 120 pass")
  tab.reload()

  // The table only draws the rows that are in the window, or near it.
  tab.resize(1366, 1200)
  tab.type("Find a sensor", "s11")
  expect column_of(tab, "name") == "S11, " + List.filled_by(10, at => "S11{at}").join(", ")
  expect tab.is_visible("120 of 120 pass")
  rows = exported_list(tab).lines()[1..].map(line => Text(line))
  expect rows.size == 120
  for at, row in rows {
    expect row.starts_with("{at + 1},S{at + 1},") and row.ends_with(",Pass")
  }

  tab.type("Find a sensor", "")
  tab.click("Import a list")
  for start in [list, headings] {
    tab.type(css("textarea"), "{start}S121,1,2000")
    expect tab.is_visible("That would make 121 sensors, and a plan can have 120.")
    expect tab.is_disabled("Import")
  }

  tab.click("Delete sensors that are missing from the list")
  tab.click("Import")
  expect column_of(tab, "name") == "S121" and column_of(tab, "channel") == "121"
}

test "nothing that's clicked or typed at random breaks the page" {
  set_time_limit(180s)
  open_tab("/").run_random_steps(120)
}
