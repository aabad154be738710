import test_tabs { BrowserTab, css, in_row, open_blank_tab, open_tab, role, wait }
import ../page_helpers { add_named, column_of, delete_named, enter, entry, saved_plan }
import ../rules/examples
import ../rules/helpers { outline_of, plan_of, too_long }
import ../rules/plan { Plan }
import ../rules/plan_file

with test_tabs

// The first plan has 6 entries, then 4, then 3, so it repeats after 72 slots of 2 ms.
test "the first screen measures every sensor" {
  tab = open_tab("/")
  expect column_of(tab, "share") == "1/3, 1/3, 1/12, 1/24, 1/24, 1/24, 1/24, 1/72, 1/72, 1/72, 1/72"
  expect column_of(tab, "rate")
    == "166.66 Hz, 166.66 Hz, 41.66 Hz, {"20.83 Hz, ".repeat(4)}{"6.94 Hz, ".repeat(3)}6.94 Hz"
  expect column_of(tab, "gap")
    == "6 ms, 8 ms, 36 ms, {"48 ms, ".repeat(4)}{"144 ms, ".repeat(3)}144 ms"
  expect column_of(tab, "passes")
    == "Pass, Fails gap, Fails gap, {"Pass, ".repeat(5)}Fails both, Pass, Pass"
  expect tab.is_visible("Sensors 35/36 + idle 1/36 = 1 link")
}

test "a lane marks each reading, each late gap and the longest one" {
  tab = open_tab("/")
  lane = "[data-lane='2']"
  expect tab.attribute(css("{lane} .readings"), "d")
    == [3, 9, 27, 33, 51, 57].map(slot => "M{slot}.15 1h.7v8h-.7z").join("")
  expect tab.attribute(css("{lane} .late"), "d") == "M9.5 5H27.5M33.5 5H51.5M57.5 5H72M0 5H3.5"
  expect tab.attribute(css("{lane} .longest"), "d") == "M57.5 5H72M0 5H3.5"
  expect tab.attribute(css("[data-lane='0'] .late"), "d") == ""
}

test "a new need or a new link speed changes the verdicts" {
  tab = open_tab("/")
  enter(tab, "Longest gap for Rear suspension", "8")
  enter(tab, "Lowest rate for Front suspension", "166.7")
  expect column_of(tab, "passes").starts_with("Fails rate, Pass,")
  enter(tab, "Link speed", "1200")
  expect column_of(tab, "rate").starts_with("400 Hz, 400 Hz, 100 Hz, 50 Hz,")
  expect column_of(tab, "gap").starts_with("2.5 ms, 3.34 ms, 15 ms, 20 ms,")
  expect tab.is_visible("11 of 11 pass")
}

test "a figure that makes no sense changes nothing" {
  tab = open_tab("/")
  for typed in ["0", "", "fast", "-4", "99999999"] {
    enter(tab, "Link speed", typed)
    enter(tab, "Longest gap for Gear", typed)
  }

  tab.click(entry(1))
  expect tab.is_disabled("Undo")
  expect tab.value("Link speed") == "500" and tab.value("Longest gap for Gear") == "200.0"
}

test "just the figures that miss are marked, and each has its exact value at hand" {
  tab = open_tab("/")
  expect tab.texts(css(".channels span.missed")) == ["8 ms", "36 ms", "6.94 Hz", "144 ms"]
  expect tab.attribute(css("[data-field=rate] span", text: "41.66 Hz"), "data-tip")
    == "Exactly 125/3 Hz"
  expect tab.attribute(css("[data-field=share] span", text: "1/12"), "data-tip") == "6 of 72 slots"
}

test "the bar gives each sensor, and then idle, a width for each of its slots" {
  widths = open_tab("/").bounding_boxes(css(".shares i")).map(box => box.width)
  expect widths.map(width => (24.0 * width / widths[0]).round().to_int_clamped(0, 72))
    == [24, 24, 6, 3, 3, 3, 3, 1, 1, 1, 1, 2]
}

test "sorting by the longest gap goes by its length, and not by the rate" {
  tab = open_tab("/")
  tab.click("Longest gap")
  expect column_of(tab, "gap").starts_with("6 ms, 8 ms, 36 ms, 48 ms,")
}

test "the keyboard can find a sensor's exact rate" {
  tab = open_tab("/")
  tab.press_in("Edit Rear suspension", "tab")
  wait(1s)
  expect tab.is_focused(role(:button, "Brake pressure"))
  expect tab.texts(role(:tooltip)).any(tip => tip.contains("Exactly 125/3 Hz"))
}

test "every tooltip that the keyboard can't reach is repeated in one that it can" {
  tab = open_tab("/")
  unreachable = "[data-tip]:not(button, button *, input)"
  var repeated = 0
  for name in tab.texts(css("[data-field=name]")) {
    whole = tab.attribute(role(:button, name), "data-tip") else ""
    for field in ["share", "rate", "gap"] {
      tip = tab.attribute(in_row(name, css("[data-field={field}] [data-tip]")), "data-tip")
      expect tip is some(part) and whole.contains(part)
      repeated += 1
    }
  }

  // The bar's tooltips only repeat the table's shares.
  expect tab.count(css("{unreachable}:not(.shares i)")) == repeated
}

test "each sensor's channel is shown, and sorts as a number" {
  tab = open_tab("/")
  expect column_of(tab, "channel") == "1, 2, 3, 4, 5, 6, 7, 8, 9, 10, 11"
  delete_named(tab, "Gear")
  add_named(tab, "Yaw")
  tab.click(role(:button, "Channel"))
  expect column_of(tab, "channel") == "1, 2, 3, 4, 5, 6, 8, 9, 10, 11, 12"
  tab.click(role(:button, "Channel"))
  expect column_of(tab, "channel") == "12, 11, 10, 9, 8, 6, 5, 4, 3, 2, 1"
  expect column_of(tab, "name").starts_with("Yaw, Fuel level, ")
}

test "a need with two decimal places is refused in words that say so" {
  tab = open_tab("/")
  enter(tab, "Lowest rate for Gear", "7.96")
  expect tab.has_text(css("body"), "a number with at most one decimal place")
  tab.click("Edit Gear")
  tab.type("Longest gap, in ms", "12.25")
  tab.click("Save")
  expect tab.has_text(css("dialog"), "a number with at most one decimal place")
  tab.click("Cancel")
  expect tab.value("Lowest rate for Gear") == "5.0" and tab.value("Longest gap for Gear") == "200.0"
  enter(tab, "Lowest rate for Gear", "7.9")
  tab.reload()
  expect tab.value("Lowest rate for Gear") == "7.9"
}

test "a need's field reads the person's decimal mark, and follows Undo and a sort" {
  tab = open_blank_tab()
  tab.set_language("de")
  tab.visit("/")
  enter(tab, "Lowest rate for Gear", "7,9")
  expect saved_plan(tab)?.sensor(6)?.min_rate == 7.9 and tab.is_focused("Lowest rate for Gear")
  tab.click(role(:button, "Sensor"))
  expect tab.value("Lowest rate for Gear") == "7.9"
  tab.click("Undo")
  expect tab.value("Lowest rate for Gear") == "5.0"
}

test "typing part of a name narrows the table, and nothing else" {
  tab = open_tab("/")
  tab.type("Find a sensor", "L PRES")
  expect column_of(tab, "name") == "Oil pressure"
  tab.type("Find a sensor", " pressure ")
  expect column_of(tab, "channel") == "3, 8, 9" and tab.is_visible("8 of 11 pass")
  expect tab.is_visible("Sensors 35/36 + idle 1/36 = 1 link")
  enter(tab, "Longest gap for Brake pressure", "36")
  expect column_of(tab, "passes") == "Pass, Pass, Fails both"

  // This is a channel, but is in no name.
  tab.type("Find a sensor", "1")
  expect tab.is_visible("No sensor has that in its name.")
  tab.type("Find a sensor", "")
  expect tab.count(css("[data-field=name]")) == 11
}

fn open_on(is_touch: Bool, plan: Plan) -> BrowserTab {
  tab = open_blank_tab()
  if is_touch { tab.add_touch_screen() }
  tab.store(:local, "telemetry-plan", plan_file.to_text(plan))
  tab.visit("/")
  tab
}

// A field that's cut off still has its whole value, so this goes by the layout.
test "every digit of a long need shows, with a mouse or a touch screen" {
  set_time_limit(120s)
  (is_touch, width, height) = each((false, 1500, 950), (true, 1180, 820), (true, 390, 800))
  tab = open_on(is_touch, examples.race_day())
  enter(tab, "Lowest rate for Tyre pressure", "99999.9")
  enter(tab, "Longest gap for Tyre pressure", "60000")
  enter(tab, "Lowest rate for Oil pressure", "100000")
  enter(tab, "Longest gap for Oil pressure", "600000")
  tab.resize(width, height)
  expect tab.value("Longest gap for Oil pressure") == "600000.0"
  expect not tab.overflows_horizontally(css(".channels :is(.amount, td:has(.amount))"))
}

// Each plan has the widest needs. The first has the widest shares and rates too, the second has a
// gap of minutes, and the third has no figures, since its cycle is too long.
test "no number under Channels or in a field is cut off, in any window, by mouse or touch" {
  set_time_limit(240s)
  (outline, link) = each(("abb", 99_999), ("a(b{"-".repeat(249)})", 1), (too_long, 100_000))
  plan = plan_of(outline_of(outline), [(100_000, 600_000), (88_888.8, 588_888.8)])
  tab = open_on(each(false, true), Plan { ..plan, link, table_size: 10_000 })
  cells = "td:not(:has([data-field=name], [data-field=actions]))"
  for width in [390, 759, 760, 1019, 1020, 1099, 1100, 1349, 1350, 1439, 1440, 1920] {
    tab.resize(width, 900)
    expect tab.count(css(".amount")) == 4
    expect not tab.overflows_horizontally(
      css("html, .speed, .channels, .channels :is(.amount, .need, {cells})")
    )
  }

  tab.resize(390, 900)
  tab.click("Export")
  expect not tab.overflows_horizontally("Table size")
}
