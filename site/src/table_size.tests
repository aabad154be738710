// With a table size, the whole page goes by the table that the radio sends.
import test_tabs { BrowserTab, css, open_tab, role }
import ./page_helpers {
  column_of, export_tabs, exported_list, first_step, from_export, open_with, paste_list, rows_of,
  set_size,
}
import ./rules/examples
import ./rules/plan { Plan, TableSize }

with test_tabs

fn race_day_at(table_size: TableSize?) -> BrowserTab {
  open_with(Plan { ..examples.race_day(), table_size })
}

fn score(tab: BrowserTab) -> Text { tab.texts(css(".score")).join("") }

// The rebuilt cycle has 24 slots, so 256 stop before Throttle's eleventh turn.
test "a sensor that fails in the table is shown as failing" {
  set_time_limit(120s)
  tab = open_tab("/")
  tab.click("Rebuild from the needs")
  outline = rows_of(tab)
  set_size(tab, "256")
  expect score(tab) == "9 of 11 pass"
  expect not tab.screen().lower_ascii().contains("every sensor")
  expect column_of(tab, "share").split_text(", ").list()[4] == "5/128" and rows_of(tab) == outline
  expect tab.texts(css(".entry:has(.failing) .sensor-name")) == ["Rear suspension", "Throttle"]
  tab.click(role(:button, "Throttle"))
  expect tab.texts(css(".figure")) == ["80 ms"]
  rows = exported_list(tab).lines().map(line => Text(line))
  expect [rows[2], rows[5], rows[9]] == [
    "2,Rear suspension,150,6,166.01,8,Fails gap",
    "5,Throttle,15,60,19.53,80,Fails gap",
    "9,Oil pressure,15,100,19.53,80,Pass",
  ]

  for size in ["240", ""] {
    set_size(tab, size)
    expect score(tab) == "11 of 11 pass" and tab.screen().lower_ascii().contains("every sensor")
    expect exported_list(tab).lines()[5] == "5,Throttle,15,60,20.83,48,Pass"
  }
}

test "an import's preview has the table's verdicts" {
  tab = race_day_at(256)
  expect score(tab) == "6 of 11 pass"
  paste_list(tab, "sensor,min_rate_hz,max_gap_ms\nThrottle,15,79.9\nSteering angle,20,48")
  expect tab.texts(css(".changed .verdicts")) == ["Pass → Pass", "Fails gap → Fails gap"]
}

test "the speed that's offered passes every sensor in the table" {
  (size, speed): (TableSize?, Text) = each((512, "1,098"), (80, "1,200"), (none, "1,080"))
  tab = race_day_at(size)
  tab.click("Use {speed} slots/s")
  expect score(tab) == "11 of 11 pass"
  tab.click("Export")
  expect not tab.has_text(css(".export"), "doesn't meet")
    and not tab.has_text(css(".export"), "fails only")
}

// Says how each sensor's figures under Channels have changed, as a suggestion words it.
fn changes(before: List<(Text, Text, Text)>, after: List<(Text, Text, Text)>) -> List<Text> {
  var lines = List<Text>()
  for at, (name, rate, gap) in after {
    (_, old_rate, old_gap) = before[at]
    var parts = List<Text>()
    if rate != old_rate { parts.push("{old_rate.replace(" Hz", "")} → {rate}") }
    if gap != old_gap { parts.push("gap {old_gap.replace(" ms", "")} → {gap}") }
    if not parts.is_empty() { lines.push("{name} {parts.join(", ")}") }
  }

  lines.sorted()
}

fn figures(tab: BrowserTab) -> List<(Text, Text, Text)> {
  cells = ["name", "rate", "gap"].map(field => tab.texts(css(".channels [data-field={field}]")))
  List.filled_by(cells[0].size, at => (cells[0][at], cells[1][at], cells[2][at]))
}

test "each suggestion gives the figures that it promised, and a table that can be exported" {
  set_time_limit(240s)
  tab = race_day_at(TableSize(each(72, 256)))
  for _ in 0..10 {
    if tab.count(first_step) == 0 { break }
    before = figures(tab)
    promised = tab.texts(css(".step:first-child .effects p:has(.change)"))
    tab.click(first_step)
    expect changes(before, figures(tab)) == promised.map(it => it.replace(" passes", "")).sorted()
    expect from_export(tab, export_tabs) == ["CSV", "C header", "Channel list"]
  }

  expect tab.is_enabled("Undo")
}

test "the page says what it's measuring, and the lap goes on to the table's last slot" {
  tab = race_day_at(256)
  expect tab.texts(css(".lap header :is(h2, p)")) == [
    "The table, as a lap",
    "256 slots in 512 ms, and then it repeats",
    "6 of 11 pass",
    "Measuring the table of 256 slots. One cycle takes 72.",
  ]
  expect tab.texts(css(".channels th")).has("The table")
  expect tab.has_text(css(".summary"), "tried on the whole table")
  expect tab.is_visible("Sensors 125/128 + idle 3/128 = 1 link")
  tab.click(role(:button, "Throttle"))
  expect tab.texts(css(".where")) == ["From slot 238 to slot 22 of the next table"]

  // Sequence lists one cycle, in which the table's last slot is the 40th.
  tab.type("Slot", "256")
  tab.click(role(:tab, "Sequence"))
  expect tab.texts(css(".on-air")) == ["Slot 256: Driver › Steering angle"]
  expect tab.texts(css(".slot[aria-current=true]")) == ["40 Steering angle"]
  expect tab.attribute(css(".sequence table"), "aria-rowcount") == "13"
  set_size(tab, "")
  expect tab.count(css(".size-note")) == 0 and tab.is_visible("One cycle, as a lap")
}

test "while one cycle doesn't fit, the figures are one cycle's, as it says beside the score" {
  tab = race_day_at(71)
  expect tab.texts(css(".lap header :is(h2, p)")) == [
    "One cycle, as a lap",
    "72 slots in 144 ms, and then it repeats",
    "8 of 11 pass",
    "One cycle's 72 slots don't fit in the table size of 71, so these figures are one cycle's.",
  ]
  expect tab.is_visible("Use 1,080 slots/s")
}

test "sorting by verdict or by share goes by the table" {
  tab = race_day_at(100)
  tab.click(role(:button, "Verdict"))
  expect column_of(tab, "name").starts_with(
    "Front suspension, Rear suspension, Brake pressure, Steering angle, Engine speed, Oil pressure,"
  )
  expect column_of(tab, "passes").ends_with("Fails both{", Pass".repeat(5)}")
  tab.click(role(:button, "Share"))
  expect column_of(tab, "share")
    == "1/100, 1/100, 1/50, 1/50, 1/25, 1/25, 1/25, 1/25, 9/100, 33/100, 17/50"
}
