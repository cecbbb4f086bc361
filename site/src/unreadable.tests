import json
import test_tabs { BrowserTab, css }
import ./rules/hamlet
import ./visit { alerts }

with test_tabs

test "records that can't be read aren't passed off as the sample" {
  tab = visit.hamlet_at("/sources")
  tab.store(:local, "archive", "smudged")
  tab.reload()
  expect tab.has_text(css(".alert"), "The saved records can’t be read")
}

test "records that can't be read can be downloaded to be mended, even once they're saved over" {
  set_time_limit(120s)
  tab = visit.hamlet_at("/streets")
  tab.click("Backup")
  expect not tab.is_visible(download_button)

  damaged = json.encode(hamlet.filed()).replace(`"next_id":16`, `"next_id":15`)
  tab.store(:local, "archive", damaged)
  tab.reload()
  match each("nothing", "a change", "a fresh start") {
    "a change" => visit.add_building(tab, "High Street", "20")
    "a fresh start" => for button in ["Backup", "Start empty", "Replace"] { tab.click(button) }
    else => {}
  }

  tab.click("Backup")
  tab.click(download_button)
  expect tab.downloads()[0].text() == damaged
}

test "a form that changes nothing is said to be saved, and leaves unreadable records as they are" {
  set_time_limit(120s)
  tab = visit.hamlet_at("/streets")
  tab.store(:local, "archive", "smudged")
  tab.reload()
  visit.redate_renumbering(tab, "1903", "1903")
  expect tab.is_visible("The renumbering is saved.")
  expect tab.stored(:local, "archive") == "smudged" and alerts(tab).contains("can’t be read")
}

const download_button = "Download the unreadable records"
const discard_button = "Discard the unreadable records"

// The sample town as it's saved, with a directory of this many entries.
fn large_index(entries: Int) -> Text {
  lines: List<Text> = List.filled_by(entries, at => "Resident {at + 1} | 3 High st")
  json.encode(visit.sample_with_directory("1936", lines))
}

fn cut_short(text: Str) -> Text { text.first_bytes(text.size - 50) }

// Opens the page on a damaged form of `good`, which is on the device as "copy.json".
fn with_damaged(good: Str) -> BrowserTab {
  tab = test_tabs.open_blank_tab()
  tab.store(:local, "archive", cut_short(good))
  tab.visit("/streets")
  tab.add_file("copy.json", "application/json", good.bytes)
  tab
}

fn open_copy(tab: BrowserTab) {
  tab.click("Backup")
  tab.type("Open a copy", "copy.json")
  tab.click("Replace")
}

test "unreadable records that leave no room for a good copy can be discarded, after a yes" {
  set_time_limit(240s)
  good = large_index(10000)
  tab = with_damaged(good)
  open_copy(tab)
  expect alerts(tab).contains("taking up room") and alerts(tab).contains("Backup")

  tab.click("Backup")
  tab.click(discard_button)
  tab.click("Cancel")
  tab.click(download_button)
  expect tab.downloads()[0].text() == cut_short(good)

  // The copy that couldn't be saved is saved as soon as there's room.
  tab.click(discard_button)
  tab.click("Discard")
  expect tab.stored(:local, "archive") == good and not tab.is_visible(download_button)
  tab.click("Close")
  open_copy(tab)
  tab.reload()
  tab.click("Sources")
  expect tab.has_text(css("main"), "10,051 sources") and alerts(tab) == ""
  expect tab.stored_keys(:local) == ["archive"] and tab.browser_messages() == []
}

test "unreadable records that have been saved over can be discarded without changing the index" {
  set_time_limit(240s)
  good = large_index(9000)
  tab = with_damaged(good)
  open_copy(tab)
  expect tab.stored(:local, "archive") == good and alerts(tab) == ""

  tab.click("Backup")
  tab.click(discard_button)
  tab.click("Discard")
  expect tab.stored(:local, "archive") == good and tab.stored_keys(:local) == ["archive"]
  expect not tab.is_visible(download_button) and not tab.is_visible(discard_button)
}

// Downloads all the unreadable records that Backup offers, which has to be open.
fn rescued(tab: BrowserTab) -> List<Text> {
  before = tab.downloads().size
  for label in tab.texts(css("dialog button")) {
    if label.starts_with(download_button) { tab.click(label) }
  }

  tab.downloads()[before..].map(file => file.text()).sorted()
}

test "however unreadable records came to be kept, they can all be downloaded until they're discarded" {
  set_time_limit(120s)
  (saved_over, is_newest_damaged, has_failed) = (each(0..=2), each(false, true), each(false, true))
  tab = visit.hamlet_at("/streets")
  var damaged = List<Text>()
  for round in 0..saved_over + (if is_newest_damaged { 1 } else { 0 }) {
    damaged.push("smudge {round}")
    tab.store(:local, "archive", damaged[round])
    tab.reload()
    if round < saved_over { visit.add_building(tab, "High Street", "20") }
  }

  if has_failed {
    tab.set_storage_full(true)
    visit.add_building(tab, "High Street", "21")
    tab.set_storage_full(false)
  }

  expect alerts(tab).contains("taking up room") == (has_failed and not damaged.is_empty())
  tab.click("Backup")
  expect rescued(tab) == damaged and tab.is_visible(discard_button) == not damaged.is_empty()
  if damaged.is_empty() { return }

  tab.click(discard_button)
  tab.press("escape")
  expect rescued(tab) == damaged

  // All that's left is the index that the page was showing.
  tab.click("Download a copy")
  tab.click(discard_button)
  tab.click("Discard")
  expect tab.stored_keys(:local) == ["archive"] and rescued(tab) == [] and alerts(tab) == ""
  expect tab.stored(:local, "archive") == tab.downloads().last()?.text()
}

test "a yes discards only what it was asked about, whatever another tab saves meanwhile" {
  set_time_limit(120s)
  good = json.encode(hamlet.filed())
  tab = with_damaged(good)
  has_failed = each(false, true)
  if has_failed {
    tab.set_storage_full(true)
    visit.add_building(tab, "High Street", "21")
    tab.set_storage_full(false)
  }

  tab.click("Backup")
  tab.click(discard_button)
  theirs = each(good, "another smudge")
  tab.store(:local, "archive.unread", cut_short(good))
  tab.store(:local, "archive", theirs, is_heard: each(true, false))
  tab.click("Discard")
  kept = tab.stored_keys(:local).filter_map(key => tab.stored(:local, key))

  // A tab that has been overtaken changes nothing at all.
  expect kept.has(theirs) and kept.has(cut_short(good)) == has_failed
  if theirs == good { expect tab.stored(:local, "archive") == good }
}

test "each lot of unreadable records has its own download, and one button discards them all" {
  set_time_limit(120s)
  tab = test_tabs.open_tab("/streets")
  tab.store(:local, "archive", "smudged")
  tab.reload()
  visit.try_adding_street(tab, "Pig Lane")
  tab.store(:local, "archive", "torn")
  tab.reload()
  tab.click("Backup")
  expect tab.texts(css("dialog button", showing: "unreadable"))
    == ["{download_button} (1 of 2)", "{download_button} (2 of 2)", discard_button]
}
