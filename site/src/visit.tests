// Helpers for the page tests.
import json
import test_tabs { BrowserTab, css }
import ./rules/archive { Archive }
import ./rules/hamlet
import ./sample/larkholt

// Opens the page on the small town of the tests, in place of the sample.
pub fn hamlet_at(path: Str) -> BrowserTab { archive_at(hamlet.filed(), path) }

pub fn archive_at(records: Archive, path: Str) -> BrowserTab {
  tab = test_tabs.open_blank_tab()
  tab.store(:local, "archive", json.encode(records))
  tab.visit(path)
  tab
}

// Opens the sample town, at one more source that's titled "Pike".
pub fn sample_source(written: Str, when: Str) -> BrowserTab {
  var records = larkholt.records()
  records.apply(:add_source(written, hamlet.photo(written, when, title: "Pike").details))
  archive_at(records, "/sources/{records.next_id - 1}")
}

pub fn saved(tab: BrowserTab) -> Archive {
  json.decode<Archive>(tab.stored(:local, "archive") else panic("nothing is saved"))
}

// The numbers on the buildings that the map picks out as sure, and as possible.
pub fn marked(tab: BrowserTab) -> (List<Text>, List<Text>) {
  (tab.texts(css(".footprint.sure")), tab.texts(css(".footprint.maybe")))
}

// This starts from the Streets screen.
pub fn add_building(tab: BrowserTab, street: Str, number: Str) {
  tab.click("Add a building in {street}")
  tab.type("First number", number)
  tab.type("Built", "1890")
  tab.click("Save")
}

// This starts from any screen, and ends on the directory's.
pub fn add_directory(tab: BrowserTab, name: Str, when: Str) {
  tab.click("Sources")
  tab.click("Add a directory")
  tab.type("Name", name)
  tab.type("When", when)
  tab.click("Save")
}

// Leaves the form open, with its preview.
pub fn paste_page(tab: BrowserTab, lines: [Str]) {
  tab.click("Paste a page")
  tab.paste("Lines of the page", lines.join("\n"))
}

pub const page_a: List<Str> = [
  "HIGH STREET:",
  "Pike & Son, bakers | 3",
  "Oddie, Mrs Ann | 7",
  "Oddie, Wm., ostler | do.",
  "Tapley Bros. | 11 & 12",
  "",
  "Mill la.:",
  "Loam, Mrs | Rose Cottage",
  "Marl, Jas. | 40",
]

// Opens the sample town, and adds an empty Kemp's Directory of 1902.
pub fn kemps() -> BrowserTab {
  tab = test_tabs.open_tab("/sources")
  add_directory(tab, "Kemp's Directory", "1902")
  tab
}

pub fn kemps_with_page_a() -> BrowserTab {
  tab = kemps()
  paste_page(tab, page_a)
  tab.click("Save")
  tab
}

// Each row of the table in `within`, with bars between its cells.
pub fn rows(tab: BrowserTab, within: Str) -> List<Text> {
  tab.texts(css("{within} tbody td:not(:only-child)")).chunks(5).map(cells => cells.join(" | "))
}
