// Helpers for the page tests.
import json
import test_tabs { BrowserTab, css }
import ./rules/archive { Archive }
import ./rules/directory { Directory, DirectoryId }
import ./rules/hamlet
import ./rules/paste
import ./sample/larkholt

// Opens the page on the small town of the tests, in place of the sample.
pub fn hamlet_at(path: Str) -> BrowserTab { archive_at(hamlet.filed(), path) }

pub fn archive_at(archive: Archive, path: Str) -> BrowserTab {
  tab = test_tabs.open_blank_tab()
  tab.store(:local, "archive", json.encode(archive))
  tab.visit(path)
  tab
}

// Opens the sample town, at one more source that's titled "Pike".
pub fn sample_source(written: Str, when: Str) -> BrowserTab {
  var archive = larkholt.archive()
  archive.apply(:add_source(written, hamlet.photo(written, when, title: "Pike").details))
  archive_at(archive, "/sources/{archive.next_id - 1}")
}

// Opens the sample town, at its source that has this title.
pub fn sample_at(title: Str) -> BrowserTab {
  sample = larkholt.archive()
  id = sample.sources.keys().first_where(id => sample.sources[id].details.title == title)
  archive_at(sample, "/sources/{Int(id else panic("the sample has no such source"))}")
}

pub fn hamlet_renumbered_in(when: Str) -> Archive {
  hamlet.filed().after(:save_renumbering(hamlet.odds_and_evens, hamlet.renumbered_in(when)))
}

pub const bunting = "Bunting for the fair"

// The sample town, with Kemp's Directory of that date, which has these lines.
pub fn sample_with_directory(when: Str, lines: [Text]) -> Archive {
  var made = larkholt.archive()
  id = DirectoryId(made.next_id)
  made.apply(:save_directory(none, Directory { name: "Kemp's Directory", date: hamlet.date(when) }))
  made.apply(:add_entries(id, paste.new_entries(paste.read(lines.join("\n"), Set()))))
  made
}

pub fn thousand_lodgers() -> List<Text> {
  List.filled_by(1000, at => "Lodger {at + 1} | {if at == 0 { "7 High st" } else { "do." }}")
}

pub fn saved(tab: BrowserTab) -> Archive {
  json.decode<Archive>(tab.stored(:local, "archive") else panic("nothing is saved"))
}

// The numbers on the buildings that the map picks out as sure, and as possible.
pub fn marked(tab: BrowserTab) -> (List<Text>, List<Text>) {
  (tab.texts(css(".footprint.sure")), tab.texts(css(".footprint.maybe")))
}

// What a source's pane says of it: its status, any doubt about its decision, and its buildings.
pub fn whereabouts(tab: BrowserTab) -> List<Text> {
  tab.texts(css("#whereabouts .badge, #whereabouts .alert, #whereabouts .title"))
}

// All that the page says is wrong with keeping the records.
pub fn alerts(tab: BrowserTab) -> Text { tab.texts(css(".alert.danger")).join(" ") }

// This goes by the top bar, since a reload would leave nothing to undo.
pub fn open_undecided(tab: BrowserTab, title: Str) {
  tab.click(css("nav a", showing: "To decide"))
  tab.click(title)
}

// This and the next start from a source's pane.
pub fn edit_source(tab: BrowserTab, field: Str, text: Str) {
  tab.click("Edit")
  tab.type(field, text)
  tab.click("Save")
}

pub fn decide_by_hand(tab: BrowserTab, building: Str) {
  tab.click("Choose a building by hand")
  tab.type("Building", building)
  tab.click("Record the decision")
}

// This and the next two start from the Streets screen. If Save is refused, it gives up the form.
pub fn try_adding_street(tab: BrowserTab, name: Str) {
  tab.click("Add a street")
  tab.type("Earliest name", name)
  tab.click("Save")
  if tab.is_visible("Cancel") {
    tab.click("Cancel")
    tab.click("Discard")
  }
}

pub fn redate_renumbering(tab: BrowserTab, from: Str, to: Str) {
  tab.click("Correct the renumbering of High Street, {from}")
  tab.type("When", to)
  tab.click("Save")
}

pub fn add_building(tab: BrowserTab, street: Str, number: Str) {
  tab.click("Add a building in {street}")
  tab.type("First number", number)
  tab.type("Built", "1890")
  tab.click("Save")
}

// This starts from any screen, and ends on the directory's.
pub fn add_directory(tab: BrowserTab, name: Str, when: Str) {
  tab.click("Sources")
  tab.click("Add a directory")
  tab.type("Name", name)
  tab.type("When", when)
  tab.click("Save")
}

// Leaves the form open, with its preview.
pub fn paste_page(tab: BrowserTab, lines: [Str]) {
  tab.click("Paste a page")
  tab.paste("Lines of the page", lines.join("\n"))
}

pub const page_a: List<Str> = [
  "HIGH STREET:",
  "Pike & Son, bakers | 3",
  "Oddie, Mrs Ann | 7",
  "Oddie, Wm., ostler | do.",
  "Tapley Bros. | 11 & 12",
  "",
  "Mill la.:",
  "Loam, Mrs | Rose Cottage",
  "Marl, Jas. | 40",
]

// Opens the sample town, and adds an empty Kemp's Directory of 1902.
pub fn kemps() -> BrowserTab {
  tab = test_tabs.open_tab("/sources")
  add_directory(tab, "Kemp's Directory", "1902")
  tab
}

pub fn kemps_with_page_a() -> BrowserTab {
  tab = kemps()
  paste_page(tab, page_a)
  tab.click("Save")
  tab
}

// Each row of the table in `within`, with bars between its cells.
pub fn rows(tab: BrowserTab, within: Str) -> List<Text> {
  tab.texts(css("{within} tbody td:not(:only-child)")).chunks(5).map(cells => cells.join(" | "))
}
