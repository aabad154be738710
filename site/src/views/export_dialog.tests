import test_tabs { css, open_tab }
import ../page_helpers { downloaded }

with test_tabs

test "the export warns of failing sensors, and downloads the outline as it is now" {
  tab = open_tab("/")
  tab.click("Export")
  expect tab.texts(css(".export .alert"))
    == ["This table doesn't meet the needs of: Rear suspension, Brake pressure, Oil pressure."]
  tab.click("Download")
  rows = downloaded(tab, "transmission-table.csv").lines()
  expect rows.size == 73 and rows[12] == "12,22,9,Oil pressure" and rows[72] == "72,142,0,idle"

  tab.click("Close")
  tab.click("Use 1,080 slots/s")
  tab.click("Export")
  expect tab.count(css(".export .alert")) == 0
  tab.click("C header")
  tab.click("Download")
  header = downloaded(tab, "transmission_table.h")
  expect header.contains("PER_SECOND 1080") and header.contains(" 2,  1,  2,  3,  1,  6,  2,")
}
