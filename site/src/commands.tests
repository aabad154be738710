import test_tabs { open_tab }
import ./page_helpers { entry, rows_of }

with test_tabs

test "the keys that the help lists do what it says" {
  tab = open_tab("/")
  tab.press("?")
  expect tab.is_visible("List the picked entry again")
  tab.click("Close")
  tab.click(entry(1))
  tab.press("control+d")
  expect rows_of(tab)[..2] == ["Rear suspension 1/7", "Rear suspension 1/7"]
  tab.press("control+z")
  expect rows_of(tab).size == 20
  tab.press("control+shift+z")
  tab.press("delete")
  expect rows_of(tab).size == 20
  tab.click(entry(1))
  tab.press("alt+shift+down")
  expect rows_of(tab)[..2] == ["Front suspension 1/6", "Rear suspension 1/6"]
  tab.press("control+enter")
  expect tab.is_visible("Pause")
}

test "Delete in a field leaves the picked entry alone" {
  tab = open_tab("/")
  tab.click(entry(1))
  tab.press_in("Link speed", "delete")
  expect rows_of(tab).size == 20
}
