// Ways for page tests to read the page back.
import test_tabs { BrowserTab, css }

pub fn column_of(tab: BrowserTab, field: Str) -> Text {
  tab.texts(css(".channels [data-field={field}]")).join(", ")
}
