import test_tabs { css, open_tab }
import ../page_helpers { c_header, download_csv, exported_list }

with test_tabs

test "the export warns of failing sensors, and downloads the outline as it is now" {
  tab = open_tab("/")
  tab.click("Export")
  expect tab.texts(css(".export .alert"))
    == ["This table doesn't meet the needs of: Rear suspension, Brake pressure, Oil pressure."]
  rows = download_csv(tab).lines()
  expect rows.size == 73 and rows[12] == "12,22,9,Oil pressure" and rows[72] == "72,142,0,idle"

  tab.click("Close")
  tab.click("Use 1,080 slots/s")
  tab.click("Export")
  expect tab.count(css(".export .alert")) == 0
  tab.click("Close")
  header = c_header(tab)
  expect header.contains("PER_SECOND 1080") and header.contains(" 2,  1,  2,  3,  1,  6,  2,")
}

test "the channel list has each sensor's needs, figures and verdict" {
  expect exported_list(open_tab("/")).lines() == [
    "channel,sensor,min_rate_hz,max_gap_ms,rate_hz,longest_gap_ms,verdict",
    "1,Front suspension,150,6,166.66,6,Pass",
    "2,Rear suspension,150,6,166.66,8,Fails gap",
    "3,Brake pressure,40,25,41.66,36,Fails gap",
    "4,Steering angle,20,50,20.83,48,Pass",
    "5,Throttle,15,60,20.83,48,Pass",
    "6,Engine speed,20,50,20.83,48,Pass",
    "7,Gear,5,200,20.83,48,Pass",
    "8,Tyre pressure,2,500,6.94,144,Pass",
    "9,Oil pressure,15,100,6.94,144,Fails both",
    "10,Oil temperature,1,1000,6.94,144,Pass",
    "11,Fuel level,0.5,2000,6.94,144,Pass",
  ]
}
