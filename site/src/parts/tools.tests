import test_tabs { css }
import ../rules/hamlet
import ../visit

with test_tabs

test "a downloaded copy brings everything back" {
  tab = visit.hamlet_at("/sources")
  tab.click("Backup")
  tab.click("Download a copy")
  tab.click("Start empty")
  tab.click("Replace")
  expect tab.is_visible("There are no sources yet.")

  tab.add_file("copy.json", "application/json", tab.downloads()[0].body)
  tab.click("Backup")
  tab.type("Open a copy", "copy.json")
  tab.click("Replace")
  expect visit.saved(tab) == hamlet.filed()
}

test "a damaged file, or a change of mind, changes nothing" {
  tab = visit.hamlet_at("/sources")
  tab.add_file("other.json", "application/json", `{"town": 3}`.bytes)
  tab.click("Backup")
  tab.type("Open a copy", "other.json")
  expect tab.has_text(css(".alert"), "Nothing has changed.")
  tab.click("Restore the sample")
  tab.click("Cancel")
  expect visit.saved(tab) == hamlet.filed()

  tab.click("Restore the sample")
  tab.click("Replace")
  expect tab.is_visible("To decide (10)")
  tab.click("Undo")
  saved = visit.saved(tab)
  expect saved.town == hamlet.filed().town and saved.sources == hamlet.filed().sources
  expect saved.next_id == records.sample.next_id
}

test "a file that would leave no ids for new records is refused" {
  tab = visit.hamlet_at("/sources")
  damaged = json.encode(hamlet.filed()).replace(`"next_id":16`, `"next_id":9223372036854775807`)
  tab.add_file("damaged.json", "application/json", damaged.bytes)
  tab.click("Backup")
  tab.type("Open a copy", "damaged.json")
  expect tab.has_text(css(".alert"), "Nothing has changed.")
}

test "records that can't be read aren't passed off as the sample" {
  tab = visit.hamlet_at("/sources")
  tab.store(:local, "archive", "smudged")
  tab.reload()
  expect tab.has_text(css(".alert"), "The saved records can’t be read")
}

test "records that can't be read can be downloaded to be mended, even once they're saved over" {
  set_time_limit(120s)
  tab = visit.hamlet_at("/streets")
  rescue = "Download the unreadable records"
  tab.click("Backup")
  expect not tab.is_visible(rescue)

  damaged = json.encode(hamlet.filed()).replace(`"next_id":16`, `"next_id":15`)
  tab.store(:local, "archive", damaged)
  tab.reload()
  match each("nothing", "a change", "a fresh start") {
    "a change" => visit.add_building(tab, "High Street", "20")
    "a fresh start" => for button in ["Backup", "Start empty", "Replace"] { tab.click(button) }
    else => {}
  }

  tab.click("Backup")
  tab.click(rescue)
  expect tab.downloads()[0].text() == damaged
}
