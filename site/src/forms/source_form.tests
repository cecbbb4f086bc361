import json
import test_tabs { css, open_tab, role }
import ../rules/dating { Dating }
import ../rules/directory { Directory }
import ../rules/hamlet
import ../rules/source { Details, SourceId }
import ../rules/years { Span, Year }
import ../visit

with test_tabs

test "a garbled address is kept to the letter, even once it has been given a reading" {
  set_time_limit(120s)
  garbled = "  No 3,,  Hihg <b>St</b> "
  tab = visit.hamlet_at("/sources")
  tab.click("Add a source")
  expect tab.is_visible("Give the source a title.") and tab.is_disabled("Save")
  tab.type("Title", "Scrawl")
  tab.type("Address, as written", garbled)
  tab.type("When", "c. 1890")
  expect tab.texts(css("aside .badge")) == ["Unplaced"]
  tab.click("Save")
  expect tab.address() == "/sources/16"

  tab.click("Edit")
  expect tab.attribute(role(:field, "Address, as written"), "readonly") is not none
  tab.type("Read as", "3 High Street")
  expect tab.texts(css(".move dd")) == ["no building Unplaced", "Bell Certain"]
  tab.click("Save")
  tab.reload()
  expect tab.texts(css("#whereabouts .title")) == ["Bell"]
  expect visit.saved(tab).sources[SourceId(16)].address == garbled
}

test "an address that's partly unrecognised waits to be decided, until it's given a reading" {
  set_time_limit(120s)
  written = "13 (late 7) High Street"
  tab = visit.sample_source(written, "1905")
  expect tab.texts(css("#whereabouts .badge, #whereabouts > p, #whereabouts .title"))
    == ["Possible", "One building fits. Part of the address wasn’t recognised.", "7 High Street"]
  tab.click("To decide (11)")
  tab.click("Pike")

  visit.edit_source(tab, "Read as", "13 High Street")
  expect visit.whereabouts(tab) == ["Certain", "The Blue Boar"]
  expect tab.is_visible("To decide (10)") and tab.texts(css(".written")) == [written]
  expect visit.saved(tab).sources.values().last()?.address == written
}

test "a similar source is a new one, and a double click adds it once" {
  tab = visit.hamlet_at("/sources/11")
  tab.click("Add a similar source")
  tab.type(role(:field, "Address, as written"), "2 High St.")
  expect tab.texts(css("aside .title")) == ["Bakery"]
  tab.double_click("Save")
  sources = visit.saved(tab).sources
  expect sources.size == 6 and sources[hamlet.dray].address == "3 High St."
  expect sources[SourceId(16)].details == sources[hamlet.dray].details
}

test "a removed source leaves every tab, and Undo brings it back" {
  tab = visit.hamlet_at("/sources/11")
  other = open_tab("/sources/11")
  tab.click("Edit")
  tab.click("Remove")
  tab.click("Yes, remove it")
  expect tab.texts(css(".row-link")) == ["Bunting", "Snow", "Rubble", "Loaves"]
  expect other.is_visible("This source isn’t in the index")
  tab.click("Undo")
  expect visit.saved(tab) == hamlet.filed()
}

test "a new source is listed where its form said that it would be" {
  set_time_limit(120s)
  tab = visit.hamlet_at("/sources")
  tab.click("Add a source")
  tab.type("Title", "Scrawl")
  tab.type("Address, as written", "4 High St")
  tab.type("Read as", "3 High St")
  tab.type("When", "c. 1900")
  expect tab.texts(css("aside .badge, aside .title")) == ["Possible", "Bakery", "Bell"]
  tab.click("Save")
  expect visit.whereabouts(tab) == ["Possible", "Bakery", "Bell"]
}

test "an address with a question mark waits to be decided, until it's given a reading" {
  set_time_limit(120s)
  written = "7? High St"
  tab = visit.sample_source(written, "1900")
  expect tab.texts(css("#whereabouts .badge, #whereabouts > p, #whereabouts .title"))
    == ["Possible", "One building fits. The address has a question mark.", "The Blue Boar"]
  tab.click("To decide (11)")
  tab.click("Pike")

  visit.edit_source(tab, "Read as", "7 High St")
  expect visit.whereabouts(tab) == ["Certain", "The Blue Boar"]
  expect tab.is_visible("To decide (10)") and tab.texts(css(".written")) == [written]
  expect visit.saved(tab).sources.values().last()?.address == written
}

test "a source from the mid-late 1920s waits under both houses of the renaming" {
  set_time_limit(120s)
  tab = open_tab("/sources")
  tab.click("Add a source")
  tab.type("Title", "Pike")
  tab.type("Address, as written", "3 Station Rd")
  tab.type("When", "mid-late 1920s")
  expect tab.is_visible("Read as 1923–1929.")
  tab.click("Save")
  expect visit.whereabouts(tab) == ["Possible", "3 Old Station Road", "3 Station Road"]
  expect tab.is_visible("To decide (11)")

  tab.click("Find")
  tab.type("Address", "3 Station Rd")
  for when in ["mid to late 1920s", "mid/late 1920s", "mid late 1920s", "Early-mid 1920s"] {
    tab.type("When", when)
    expect tab.texts(css("#answer .badge, #answer .title"))
      == ["Possible", "3 Old Station Road", "3 Station Road"]
  }
}

// A date as an older version of the page read it.
fn once_read(written: Str, first: Year, last: Year) -> Dating {
  Dating { written, span: Span { first, last } }
}

test "a saved date keeps its years until its source is next saved" {
  set_time_limit(120s)
  var backup = hamlet.filed()
  for date in [once_read("mid-late 1920s", 1927, 1928), once_read("1924/25/26", 1924, 1924)] {
    details = Details { kind: :photograph, title: date.written, date }
    backup.apply(:add_source("1 Station Rd", details))
  }

  tab = open_tab("/sources")
  tab.add_file("copy.json", "application/json", json.encode(backup).bytes)
  tab.click("Backup")
  tab.type("Open a copy", "copy.json")
  tab.click("Replace")
  expect visit.saved(tab).sources == backup.sources

  tab.visit("/sources/16")
  expect tab.is_visible("(1927–1928)")
  tab.click("Edit")
  tab.click("Save")
  expect visit.saved(tab).sources.values()[5..].map(it => it.details.date.span.words())
    == ["1923–1929", "1924"]
}

test "an entry can be edited though its directory's date would now be read differently, or refused" {
  set_time_limit(120s)
  date = each(once_read("mid-late 1920s", 1927, 1928), once_read("1924/25/26", 1924, 1924))
  book = Directory { name: "Kemp's", date }
  tab = visit.archive_at(
    hamlet.with_directory().after(:save_directory(hamlet.kemps, book)),
    "/sources/{Int(hamlet.pike)}",
  )
  tab.click("Edit")
  tab.type("Read as", "3 High Street")
  expect tab.is_enabled("Save")
  tab.click("Save")
  details = visit.saved(tab).sources[hamlet.pike].details
  expect details.read_as == "3 High Street" and details.date == date
}

test "a directory's date that would now be refused holds up its own form, and a similar source's" {
  set_time_limit(120s)
  var saved =
    visit.sample_with_directory("1902", ["HIGH STREET:", "Pike | 3", "Oddie | 7", "Marl | 40"])
  kemps = saved.directories.keys()[0]
  book = Directory { name: "Kemp's", date: once_read("1924/25/26", 1924, 1924) }
  saved.apply(:save_directory(kemps, book))
  tab = visit.archive_at(saved, "/directories/{Int(kemps)}")
  tab.click("Correct this record")
  expect tab.is_visible("“1924/25/26” can’t be read as the directory’s date.")
  expect tab.is_disabled("Save")

  for button in ["Cancel", "Pike", "Add a similar source"] { tab.click(button) }
  expect tab.value(role(:field, "Address, as written")) == "3"
  expect tab.value("When") == "1924/25/26" and tab.is_disabled("Save")
  tab.type("When", "1924-26")
  tab.click("Save")
  added = visit.saved(tab).sources[SourceId(saved.next_id)]
  expect added.origin is none and added.details.date.span.words() == "1924–1926"
  expect visit.whereabouts(tab) == ["Unplaced"]
}
