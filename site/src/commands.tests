import test_tabs { BrowserTab, css, open_tab }
import ./page_helpers { column_of, entry, rows_of }

with test_tabs

test "the keys that the help lists do what it says" {
  tab = open_tab("/")
  tab.press("?")
  expect tab.is_visible("List the picked entry again")
  tab.click("Close")
  tab.click(entry(1))
  tab.press("control+d")
  expect rows_of(tab)[..2] == ["Rear suspension 1/7", "Rear suspension 1/7"]
  tab.press("control+z")
  expect rows_of(tab).size == 20
  tab.press("control+shift+z")
  tab.press("delete")
  expect rows_of(tab).size == 20
  tab.click(entry(1))
  tab.press("alt+shift+down")
  expect rows_of(tab)[..2] == ["Front suspension 1/6", "Rear suspension 1/6"]
  tab.press("control+enter")
  expect tab.is_visible("Pause")
}

test "Delete in a field leaves the picked entry alone" {
  tab = open_tab("/")
  tab.click(entry(1))
  tab.press_in("Link speed", "delete")
  expect rows_of(tab).size == 20
}

fn top_level(tab: BrowserTab) -> Text {
  tab.texts(css("[aria-level='1'] .entry > :first-child")).join(", ")
}

test "Delete and Ctrl+D act on the row that Down has reached" {
  (key, names, shares) = each(
    ("delete", "Rear suspension, Rear suspension, Driver, Front suspension, Car", "1/5, 2/5,"),
    (
      "control+d",
      "Rear suspension, Front suspension, Front suspension, Rear suspension, Driver, Front suspension, Car",
      "3/7, 2/7,",
    ),
  )

  tab = open_tab("/")
  tab.click(entry(1))
  tab.press("down")
  tab.press(key)
  expect top_level(tab) == names and column_of(tab, "share").starts_with(shares)
}
