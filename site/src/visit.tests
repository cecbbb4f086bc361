// Helpers for the page tests.
import json
import test_tabs { BrowserTab, css }
import ./rules/archive { Archive }
import ./rules/hamlet
import ./sample/larkholt

// Opens the page on the small town of the tests, in place of the sample.
pub fn hamlet_at(path: Str) -> BrowserTab { archive_at(hamlet.filed(), path) }

pub fn archive_at(records: Archive, path: Str) -> BrowserTab {
  tab = test_tabs.open_blank_tab()
  tab.store(:local, "archive", json.encode(records))
  tab.visit(path)
  tab
}

// Opens the sample town, at one more source that's titled "Pike".
pub fn sample_source(written: Str, when: Str) -> BrowserTab {
  var records = larkholt.records()
  records.apply(:add_source(written, hamlet.photo(written, when, title: "Pike").details))
  archive_at(records, "/sources/{records.next_id - 1}")
}

pub fn saved(tab: BrowserTab) -> Archive {
  json.decode<Archive>(tab.stored(:local, "archive") else panic("nothing is saved"))
}

// The numbers on the buildings that the map picks out as sure, and as possible.
pub fn marked(tab: BrowserTab) -> (List<Text>, List<Text>) {
  (tab.texts(css(".footprint.sure")), tab.texts(css(".footprint.maybe")))
}

// This starts from the Streets screen.
pub fn add_building(tab: BrowserTab, street: Str, number: Str) {
  tab.click("Add a building in {street}")
  tab.type("First number", number)
  tab.type("Built", "1890")
  tab.click("Save")
}
