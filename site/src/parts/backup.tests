import test_tabs { css }
import ../rules/hamlet
import ../visit

with test_tabs

test "a downloaded copy brings everything back" {
  tab = visit.hamlet_at("/sources")
  tab.click("Backup")
  tab.click("Download a copy")
  tab.click("Start empty")
  tab.click("Replace")
  expect tab.is_visible("There are no sources yet.")

  tab.add_file("copy.json", "application/json", tab.downloads()[0].body)
  tab.click("Backup")
  tab.type("Open a copy", "copy.json")
  tab.click("Replace")
  expect visit.saved(tab) == hamlet.filed()
}

test "a damaged file, or a change of mind, changes nothing" {
  tab = visit.hamlet_at("/sources")
  tab.add_file("other.json", "application/json", `{"town": 3}`.bytes)
  tab.click("Backup")
  tab.type("Open a copy", "other.json")
  expect tab.has_text(css(".alert"), "Nothing has changed.")
  tab.click("Restore the sample")
  tab.click("Cancel")
  expect visit.saved(tab) == hamlet.filed()

  tab.click("Restore the sample")
  tab.click("Replace")
  expect tab.is_visible("To decide (10)")
  tab.click("Undo")
  saved = visit.saved(tab)
  expect saved.town == hamlet.filed().town and saved.sources == hamlet.filed().sources
  expect saved.next_id == records.sample.next_id
}

test "a file that would leave no ids for new records is refused" {
  tab = visit.hamlet_at("/sources")
  damaged = json.encode(hamlet.filed()).replace(`"next_id":16`, `"next_id":9223372036854775807`)
  tab.add_file("damaged.json", "application/json", damaged.bytes)
  tab.click("Backup")
  tab.type("Open a copy", "damaged.json")
  expect tab.has_text(css(".alert"), "Nothing has changed.")
}
