import test_tabs { open_tab }
import ./page_helpers { column_of }

with test_tabs

// The first plan has 6 entries, then 4, then 3, so it repeats after 72 slots of 2 ms.
test "the first screen measures every sensor" {
  tab = open_tab("/")
  expect column_of(tab, "share") == "1/3, 1/3, 1/12, 1/24, 1/24, 1/24, 1/24, 1/72, 1/72, 1/72, 1/72"
  expect column_of(tab, "rate")
    == "166.66 Hz, 166.66 Hz, 41.66 Hz, {"20.83 Hz, ".repeat(4)}{"6.94 Hz, ".repeat(3)}6.94 Hz"
  expect column_of(tab, "gap")
    == "6 ms, 8 ms, 36 ms, {"48 ms, ".repeat(4)}{"144 ms, ".repeat(3)}144 ms"
  expect column_of(tab, "passes")
    == "Pass, Fails gap, Fails gap, {"Pass, ".repeat(5)}Fails both, Pass, Pass"
  expect tab.is_visible("Sensors 35/36 + idle 1/36 = 1 link")
}
