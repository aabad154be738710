// Ways for page tests to read the page back.
import test_tabs { BrowserTab, css, open_tab, role }
import ./rules/plan { Plan }
import ./rules/plan_file

pub fn column_of(tab: BrowserTab, field: Str) -> Text {
  tab.texts(css(".channels [data-field={field}]")).join(", ")
}

// The outline's rows, each as its name and its share of the link.
pub fn rows_of(tab: BrowserTab) -> List<Text> {
  (names, shares) = (tab.texts(css(".entry > :first-child")), tab.texts(css(".entry .share")))
  List.filled_by(names.size, at => "{names[at]} {shares[at]}")
}

// An example's entries are numbered from 1, in reading order.
pub fn entry(id: Int) -> Text { css("[data-entry='{id}']") }

pub fn enter(tab: BrowserTab, field: Str, text: Str) {
  tab.type(field, text)
  tab.press("enter")
}

// The text of the latest download, which has to have this name.
pub fn downloaded(tab: BrowserTab, name: Str) -> Text {
  file = tab.downloads().last() else panic("nothing was downloaded")
  expect file.name == name
  file.text()
}

pub fn open_with(plan: Plan) -> BrowserTab { open_saved(plan_file.to_text(plan)) }

pub fn open_saved(text: Str) -> BrowserTab {
  tab = open_tab("/")
  tab.store(:local, "telemetry-plan", text)
  tab.reload()
  tab
}

pub const first_step = css(".step:first-child button")

pub fn add_named(tab: BrowserTab, name: Str) {
  tab.click("New sensor")
  tab.type("Name", name)
  tab.click("Save")
}

pub fn delete_named(tab: BrowserTab, name: Str) {
  tab.click("Edit {name}")
  tab.click("Delete sensor")
}

pub fn set_size(tab: BrowserTab, typed: Str) {
  tab.click("Export")
  enter(tab, "Table size", typed)
  tab.click("Close")
}

// Export has to be open for these two.
pub fn export_tabs(tab: BrowserTab) -> List<Text> { tab.texts(css(".export [role=tab]")) }

pub fn download_csv(tab: BrowserTab) -> Text { download(tab, "transmission-table.csv") }

fn download(tab: BrowserTab, name: Str) -> Text {
  tab.click("Download")
  downloaded(tab, name)
}

// Opens Export, reads something from it, and closes it.
pub fn from_export<T>(tab: BrowserTab, read_it: fn(BrowserTab) -> T) -> T {
  tab.click("Export")
  found = read_it(tab)
  tab.click("Close")
  found
}

pub fn transmission_csv(tab: BrowserTab) -> Text { from_export(tab, download_csv) }

pub fn c_header(tab: BrowserTab) -> Text { exported(tab, "C header", "transmission_table.h") }

pub fn exported_list(tab: BrowserTab) -> Text { exported(tab, "Channel list", "channel-list.csv") }

fn exported(tab: BrowserTab, label: Str, name: Str) -> Text {
  from_export(tab, it => {
    it.click(role(:tab, label))
    download(it, name)
  })
}

pub fn open_file(tab: BrowserTab, text: Str) {
  tab.add_file("plan.json", "application/json", text.bytes)
  tab.type(css("input[type=file]"), "plan.json")
}

pub fn saved_plan(tab: BrowserTab) -> Plan? {
  plan_file.from_text(try tab.stored(:local, "telemetry-plan"))
}

pub fn paste_list(tab: BrowserTab, text: Str) {
  tab.click("Import a list")
  tab.type(css("textarea"), text)
}

pub fn import_pasted(tab: BrowserTab, text: Str) {
  paste_list(tab, text)
  tab.click("Import")
}
