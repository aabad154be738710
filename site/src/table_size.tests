// The page's tests of the table size: setting it, what's exported, and what the page then shows.
import test_tabs { BrowserTab, css, open_tab, role }
import ./page_helpers {
  add_named, c_header, column_of, delete_named, download_csv, downloaded, enter, entry, export_tabs,
  exported_list, first_step, from_export, import_pasted, open_file, open_saved, open_with,
  paste_list, rows_of, saved_plan, set_size, transmission_csv,
}
import ./rules/examples
import ./rules/helpers { outline_of, plan_of }
import ./rules/plan { Plan, TableSize }
import ./rules/plan_file

with test_tabs

fn race_day_at(table_size: TableSize?) -> BrowserTab {
  open_with(Plan { ..examples.race_day(), table_size })
}

fn score(tab: BrowserTab) -> Text { tab.texts(css(".score")).join("") }

fn shown_size(tab: BrowserTab) -> Text { from_export(tab, it => it.value("Table size")) }

// The CSV's rows, below its headings.
fn table_rows(tab: BrowserTab) -> List<Text> {
  text = transmission_csv(tab)
  expect text.lines()[0] == "slot,starts_at_ms,channel,sensor"
  text.lines()[1..].map(line => Text(line))
}

fn rows_for(name: Str, rows: [Text]) -> Int { rows.count(row => row.ends_with(",{name}")) }

fn alerts(tab: BrowserTab) -> List<Text> { tab.texts(css(".export .alert")) }

test "a size of one cycle exports just what a blank one does" {
  tab = open_tab("/")
  expect shown_size(tab) == "" and table_rows(tab).size == 72
  blank = (transmission_csv(tab), c_header(tab))
  set_size(tab, "72")
  expect shown_size(tab) == "72" and (transmission_csv(tab), c_header(tab)) == blank
}

test "a larger table keeps going round the cycle, in both forms" {
  tab = open_tab("/")
  set_size(tab, "288")
  rows = table_rows(tab)
  expect rows.size == 288
  expect ["Front suspension", "Fuel level", "idle"].map(name => rows_for(name, rows)) == [96, 4, 8]
  expect [1, 72, 73, 76, 288].map(slot => rows[slot - 1]) == [
    "1,0,2,Rear suspension",
    "72,142,0,idle",
    "73,144,2,Rear suspension",
    "76,150,3,Brake pressure",
    "288,574,0,idle",
  ]

  (start, some(numbers)) = c_header(tab).cut_last('{') else panic("it has a table")
  expect start.contains("#define TELEMETRY_CYCLE_LENGTH 288\n")
  expect numbers.words().list().join("")
    == "{rows.map(row => Text(row.split(',').list()[2])).join(",")},};"
}

test "the size is kept through a reload, an import and a file, and clearing it can be undone" {
  set_time_limit(120s)
  tab = open_tab("/")
  set_size(tab, "288")
  tab.reload()
  expect shown_size(tab) == "288"
  paste_list(tab, exported_list(tab))
  expect tab.is_visible("0 new, 0 changed, 11 unchanged, 0 missing")
  tab.click("Import")
  expect shown_size(tab) == "288"

  tab.click("Save the plan as a file")
  file = downloaded(tab, "telemetry-plan.json")
  for target in ["Start from", "One flat list", "Replace without saving"] { tab.click(target) }
  expect shown_size(tab) == ""
  open_file(tab, file)
  expect shown_size(tab) == "288"

  set_size(tab, "")
  expect table_rows(tab).size == 72
  tab.click("Undo")
  expect shown_size(tab) == "288"
}

test "setting the size is one step for Undo and for Redo" {
  tab = open_tab("/")
  set_size(tab, "288")
  tab.click("Undo")
  expect saved_plan(tab) == examples.race_day() and tab.is_disabled("Undo")
  tab.click("Redo")
  expect shown_size(tab) == "288" and tab.is_disabled("Redo")
}

test "editing, importing, taking a suggestion and rebuilding leave the size as it is" {
  set_time_limit(120s)
  tab = race_day_at(120)
  tab.click(first_step)
  tab.click("Rebuild from the needs")
  add_named(tab, "Yaw")
  delete_named(tab, "Gear")
  for target in [entry(1), "List again"] { tab.click(target) }
  enter(tab, "Link speed", "600")
  import_pasted(tab, "sensor,min_rate_hz,max_gap_ms\nPitch,1,500")
  expect saved_plan(tab)?.sensors.size == 12 and shown_size(tab) == "120"
}

test "anything but a whole number from 1 to 10,000 is refused, and the size stays" {
  set_time_limit(120s)
  tab = open_tab("/")
  tab.click("Export")
  enter(tab, "Table size", "144")
  for typed in ["0", "10001", "72.5", "big", "-72", "9".repeat(30)] {
    enter(tab, "Table size", typed)
    expect tab.has_text(css(".toast"), "Table size: Use a whole number from 1 to 10,000")
    expect tab.value("Table size") == "144" and saved_plan(tab)?.table_size == 144
    tab.click(css(".toast button"))
  }

  enter(tab, "Table size", "9936")
  expect download_csv(tab).lines().last() == "9936,19870,0,idle"
}

test "if one cycle doesn't fit, only the channel list can be exported" {
  tab = open_tab("/")
  list = exported_list(tab)
  tab.click("Export")
  enter(tab, "Table size", "71")
  expect export_tabs(tab) == ["Channel list"] and tab.is_focused("Table size")
  expect alerts(tab)[0]
    == "One cycle takes 72 slots, and the table size is 71, so the transmission table can't be exported."
  expect alerts(tab)[1]
    == "The outline doesn't meet the needs of: Rear suspension, Brake pressure, Oil pressure."
  tab.click("Close")
  expect exported_list(tab) == list and list.lines().size == 12
}

test "an edit that outgrows the size leaves it, and stops the export until it's raised" {
  tab = open_tab("/")
  set_size(tab, "72")
  for target in [entry(20), "Remove", "Export"] { tab.click(target) }
  expect tab.value("Table size") == "72" and export_tabs(tab) == ["Channel list"]
  expect alerts(tab)[0].starts_with("One cycle takes 144 slots, and the table size is 72,")
  enter(tab, "Table size", "288")
  expect export_tabs(tab) == ["CSV", "C header", "Channel list"]
  tab.click("Close")
  rows = table_rows(tab)
  expect rows.size == 288 and rows_for("Tyre pressure", rows) == 6 and rows_for("idle", rows) == 6
}

// In 100 slots, Front suspension's last is 98 and its first is 2, which is a gap of 4 slots.
// Steering angle has 16, 40, 64 and 88, so it waits 28. So do Engine speed and Throttle, and
// only Throttle can bear that.
test "a table that cuts a cycle short warns of the sensors that it fails, and is still exported" {
  tab = open_tab("/")
  tab.click("Export")
  enter(tab, "Table size", "100")
  expect alerts(tab)[0]
    == "This table doesn't meet the needs of: Front suspension, Rear suspension, Brake pressure, Steering angle, Engine speed, Oil pressure."
  expect alerts(tab)[1].starts_with("The table's last cycle stops after 28 of its 72 slots")
  expect tab.texts(css(".cut-short li")) == [
    "Front suspension fails only in the table: 166.66 → 165 Hz, gap 6 → 8 ms",
    "Steering angle fails only in the table: 20.83 → 20 Hz, gap 48 → 56 ms",
    "Engine speed fails only in the table: 20.83 → 20 Hz, gap 48 → 56 ms",
  ]

  tab.click(role(:tab, "Channel list"))
  expect alerts(tab)[0]
    == "The table doesn't meet the needs of: Front suspension, Rear suspension, Brake pressure, Steering angle, Engine speed, Oil pressure."
  expect tab.count(css(".cut-short li")) == 3
  tab.click("Close")
  expect table_rows(tab).last() == "100,198,3,Brake pressure"
  expect exported_list(tab).lines()[1] == "1,Front suspension,150,6,165,8,Fails gap"

  tab.click("Export")
  enter(tab, "Table size", "144")
  expect alerts(tab)
    == ["This table doesn't meet the needs of: Rear suspension, Brake pressure, Oil pressure."]
}

test "an outline that passes is only ready to export if its table fits, and passes too" {
  tab = open_with(plan_of(outline_of("-a"), [(500, 2)]))
  for (size, is_ready) in [("1", false), ("2", true), ("3", false), ("4", true), ("", true)] {
    set_size(tab, size)
    expect tab.is_visible(if size == "3" { "0 of 1 pass" } else { "1 of 1 pass" })
    expect tab.is_visible("Ready to export.") == is_ready
  }
}

// Pressing a button leaves the field, so the size is set before the click ends.
test "a size that's typed without Enter is the one that Download gives, or else it gives nothing" {
  set_time_limit(120s)
  (typed, lines) = each(("288", some(289)), ("100", some(101)), ("71", none))
  tab = open_tab("/")
  tab.resize(each(1280, 390), 800)
  tab.click("Export")
  tab.type("Table size", typed)
  tab.hover("Download")
  tab.pointer_down()
  tab.pointer_up()
  expect tab.downloads().last().map(file => Int(file.text().lines().size)) == lines
  expect saved_plan(tab)?.table_size == typed.to_int()
    and not tab.overflows_horizontally(css(".export"))
}

test "a warning that a size brings moves no control, and isn't covered by the file" {
  tab = open_tab("/")
  tab.click("Export")
  controls = css(".export button")
  before = tab.bounding_boxes(controls)
  enter(tab, "Table size", "100")
  expect alerts(tab).size == 2 and tab.bounding_boxes(controls) == before
  file = tab.bounding_box(css(".export .file > *"))
  expect file.height > 100.0
    and not tab.bounding_boxes(css(".export .alert")).any(box => box.overlaps(file))
}

test "a blank plan fills the largest table with idle slots" {
  set_time_limit(120s)
  tab = open_with(examples.blank())
  set_size(tab, "10000")
  rows = table_rows(tab)
  expect rows.size == 10_000 and rows_for("idle", rows) == 10_000
  expect rows.last() == "10000,19998,0,idle"
}

test "the field follows another tab's size, and never saves over one that it hasn't shown" {
  (first, second) = (open_tab("/"), open_tab("/"))
  first.click("Export")
  set_size(second, "71")
  expect first.value("Table size") == "71" and export_tabs(first) == ["Channel list"]

  theirs = Plan { ..examples.race_day(), table_size: 144 }
  first.store(:local, "telemetry-plan", plan_file.to_text(theirs), is_heard: false)
  enter(first, "Table size", "288")
  expect saved_plan(first) == theirs and first.value("Table size") == "144"
  expect first.is_visible("Another tab has changed the plan, so that wasn't done.")
}

// The page wrote these for Race day, before it had table sizes.
const old_plan: [u8] = embed "views/golden/telemetry-plan.json"
const old_csv: [u8] = embed "views/golden/transmission-table.csv"
const old_header: [u8] = embed "views/golden/transmission_table.h"
const old_list: [u8] = embed "views/golden/channel-list.csv"

test "a plan from before there were sizes opens with a blank one, and exports the same bytes" {
  tab = open_saved(old_plan.utf8_lossy())
  expect saved_plan(tab) == examples.race_day() and shown_size(tab) == ""
  expect transmission_csv(tab).bytes == old_csv and c_header(tab).bytes == old_header
  expect exported_list(tab).bytes == old_list
}

// Throttle has every 24th of the rebuilt cycle's 48 slots, so 256 stop before its eleventh turn.
test "a sensor that fails in the table is shown as failing" {
  set_time_limit(120s)
  tab = open_tab("/")
  tab.click("Rebuild from the needs")
  outline = rows_of(tab)
  set_size(tab, "256")
  expect score(tab) == "9 of 11 pass"
  expect not tab.screen().lower_ascii().contains("every sensor")
  expect column_of(tab, "share").split_text(", ").list()[4] == "5/128" and rows_of(tab) == outline
  expect tab.texts(css(".entry:has(.failing) .sensor-name")) == ["Rear suspension", "Throttle"]
  tab.click(role(:button, "Throttle"))
  expect tab.texts(css(".figure")) == ["80 ms"]
  rows = exported_list(tab).lines().map(line => Text(line))
  expect [rows[2], rows[5], rows[9]] == [
    "2,Rear suspension,150,6,166.01,8,Fails gap",
    "5,Throttle,15,60,19.53,80,Fails gap",
    "9,Oil pressure,15,100,19.53,80,Pass",
  ]

  for size in ["240", ""] {
    set_size(tab, size)
    expect score(tab) == "11 of 11 pass" and tab.screen().lower_ascii().contains("every sensor")
    expect exported_list(tab).lines()[5] == "5,Throttle,15,60,20.83,48,Pass"
  }
}

test "an import's preview has the table's verdicts" {
  tab = race_day_at(256)
  expect score(tab) == "6 of 11 pass"
  paste_list(tab, "sensor,min_rate_hz,max_gap_ms\nThrottle,15,79.9\nSteering angle,20,48")
  expect tab.texts(css(".changed .verdicts")) == ["Pass → Pass", "Fails gap → Fails gap"]
}

test "the speed that's offered passes every sensor in the table" {
  (size, speed): (TableSize?, Text) = each((512, "1,098"), (80, "1,200"), (none, "1,080"))
  tab = race_day_at(size)
  tab.click("Use {speed} slots/s")
  expect score(tab) == "11 of 11 pass"
  tab.click("Export")
  expect not tab.has_text(css(".export"), "doesn't meet")
    and not tab.has_text(css(".export"), "fails only")
}

// Says how each sensor's figures under Channels have changed, as a suggestion words it.
fn changes(before: List<(Text, Text, Text)>, after: List<(Text, Text, Text)>) -> List<Text> {
  var lines = List<Text>()
  for at, (name, rate, gap) in after {
    (_, old_rate, old_gap) = before[at]
    var parts = List<Text>()
    if rate != old_rate { parts.push("{old_rate.replace(" Hz", "")} → {rate}") }
    if gap != old_gap { parts.push("gap {old_gap.replace(" ms", "")} → {gap}") }
    if not parts.is_empty() { lines.push("{name} {parts.join(", ")}") }
  }

  lines.sorted()
}

fn figures(tab: BrowserTab) -> List<(Text, Text, Text)> {
  cells = ["name", "rate", "gap"].map(field => tab.texts(css(".channels [data-field={field}]")))
  List.filled_by(cells[0].size, at => (cells[0][at], cells[1][at], cells[2][at]))
}

test "each suggestion gives the figures that it promised, and a table that can be exported" {
  set_time_limit(240s)
  tab = race_day_at(TableSize(each(72, 256)))
  for _ in 0..10 {
    if tab.count(first_step) == 0 { break }
    before = figures(tab)
    promised = tab.texts(css(".step:first-child .effects p:has(.change)"))
    tab.click(first_step)
    expect changes(before, figures(tab)) == promised.map(it => it.replace(" passes", "")).sorted()
    expect from_export(tab, export_tabs) == ["CSV", "C header", "Channel list"]
  }

  expect tab.is_enabled("Undo")
}

test "the page says what it's measuring, and the lap goes on to the table's last slot" {
  tab = race_day_at(256)
  expect tab.texts(css(".lap header :is(h2, p)")) == [
    "The table, as a lap",
    "256 slots in 512 ms, and then it repeats",
    "6 of 11 pass",
    "Measuring the table of 256 slots. One cycle takes 72.",
  ]
  expect tab.texts(css(".channels th")).has("The table")
  expect tab.has_text(css(".summary"), "tried on the whole table")
  expect tab.is_visible("Sensors 125/128 + idle 3/128 = 1 link")
  tab.click(role(:button, "Throttle"))
  expect tab.texts(css(".where")) == ["From slot 238 to slot 22 of the next table"]

  // Sequence lists one cycle, in which the table's last slot is the 40th.
  tab.type("Slot", "256")
  tab.click(role(:tab, "Sequence"))
  expect tab.texts(css(".on-air")) == ["Slot 256: Driver › Steering angle"]
  expect tab.texts(css(".slot[aria-current=true]")) == ["40 Steering angle"]
  expect tab.attribute(css(".sequence table"), "aria-rowcount") == "13"
  set_size(tab, "")
  expect tab.count(css(".size-note")) == 0 and tab.is_visible("One cycle, as a lap")
}

test "while one cycle doesn't fit, the figures are one cycle's, as it says beside the score" {
  tab = race_day_at(71)
  expect tab.texts(css(".lap header :is(h2, p)")) == [
    "One cycle, as a lap",
    "72 slots in 144 ms, and then it repeats",
    "8 of 11 pass",
    "One cycle's 72 slots don't fit in the table size of 71, so these figures are one cycle's.",
  ]
  expect tab.is_visible("Use 1,080 slots/s")
}

test "sorting by verdict or by share goes by the table" {
  tab = race_day_at(100)
  tab.click(role(:button, "Verdict"))
  expect column_of(tab, "name").starts_with(
    "Front suspension, Rear suspension, Brake pressure, Steering angle, Engine speed, Oil pressure,"
  )
  expect column_of(tab, "passes").ends_with("Fails both{", Pass".repeat(5)}")
  tab.click(role(:button, "Share"))
  expect column_of(tab, "share")
    == "1/100, 1/100, 1/50, 1/50, 1/25, 1/25, 1/25, 1/25, 9/100, 33/100, 17/50"
}
