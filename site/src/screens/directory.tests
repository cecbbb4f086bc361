import test_tabs { css, open_tab, role }
import ../rules/hamlet
import ../rules/paste
import ../rules/source { SourceId }
import ../visit

with test_tabs

test "a directory is added and listed in Sources, and can be corrected and removed" {
  set_time_limit(120s)
  tab = visit.hamlet_at("/sources")
  expect not tab.is_visible("Directories")
  tab.click("Add a directory")
  expect tab.is_visible("Give the directory its name.")
  tab.type("Name", "Kemp's Directory")
  expect tab.is_disabled("Save")
  tab.type("When", "1902")
  tab.click("Save")
  expect tab.address() == "/directories/16"
  expect tab.texts(css("nav [aria-current]")) == ["Sources"]
  expect tab.is_visible("There are no entries yet.")

  tab.click("Correct this record")
  tab.type("Shelf mark", "LH/K/1")
  tab.click("Save")
  tab.click("Sources")
  expect tab.is_visible("Directories")
  expect tab.texts(css("#directories li > *")) == ["Kemp's Directory", "1902 · LH/K/1 · 0 entries"]

  tab.click("Kemp's Directory")
  tab.click("Correct this record")
  tab.click("Remove")
  tab.click("Yes, remove it")
  expect tab.address() == "/sources" and visit.saved(tab).directories.is_empty()
  tab.visit("/directories/16")
  expect tab.is_visible("This directory isn’t in the index")
}

test "a directory shows its own entries in the order entered, and each links back" {
  set_time_limit(120s)
  tab = visit.archive_at(hamlet.with_directory(), "/directories/16")
  expect tab.is_visible("1900 · K/1 · 2 entries")
  expect tab.texts(css("tbody td")) == [
    "1", "Pike", "2 borrowed: High st", "Bakery", "Certain",
    "2", "Pike, jun.", "do. borrowed: 2, High st", "Bakery", "Certain",
  ]
  tab.click("Pike, jun.")
  expect tab.is_visible("Directory entry") and tab.is_visible("K/1")
  tab.click("Kemp's")
  expect tab.address() == "/directories/16"
}

test "borrowed words are shown wherever the address is, and searching Sources finds them" {
  set_time_limit(120s)
  var archive = hamlet.with_directory()
  archive.apply(:save_directory(hamlet.kemps, Directory {
    name: "Kemp's",
    date: hamlet.date("undated"),
  }))

  archive.apply(
    :add_entries(hamlet.kemps, paste.new_entries(paste.read("A | 1 Pig la\nB | 2 do.", Set())))
  )
  tab = visit.archive_at(archive, "/")
  for path in ["/sources", "/undecided", "/buildings/4", "/sources/18"] {
    tab.visit(path)
    expect tab.texts(css(".written + .borrowed")).has("borrowed: 2, High st")
  }

  tab.click("Edit")
  expect tab.texts(css("form .borrowed")) == ["borrowed: 2, High st"]
  tab.type("Read as", "3 High Street")
  expect tab.texts(css("aside .borrowed")) == ["borrowed: 2, High st"]
  tab.click("Save")

  tab.visit("/sources?search=pig")
  expect tab.texts(css(".row-link")) == ["A", "B"]
  tab.visit("/sources?search=pike+high")
  expect tab.texts(css(".row-link")) == ["Pike", "Pike, jun."]
}

test "an entry's form can't change its date or shelf mark, even after another tab has" {
  set_time_limit(120s)
  tab = visit.archive_at(hamlet.with_directory(), "/sources/17")
  tab.click("Edit")
  for field in ["When", "Shelf mark"] {
    expect tab.attribute(role(:field, field), "readonly") is not none
  }

  tab.type("Note", "Mine")
  other = open_tab("/directories/16")
  other.click("Correct this record")
  other.type("When", "1890")
  other.click("Save")
  expect tab.value("When") == "1890"
  tab.click("Save")
  details = visit.saved(tab).sources[hamlet.pike].details
  expect details.note == "Mine" and details.date == hamlet.date("1890")
}

test "a source that's similar to an entry is an ordinary one" {
  set_time_limit(120s)
  tab = visit.archive_at(hamlet.with_directory(), "/sources/17")
  tab.click("Add a similar source")
  tab.type("When", "1930")
  tab.click("Save")
  added = visit.saved(tab).sources[SourceId(19)]
  expect added.origin is none and added.address == "2" and added.details.date.written == "1930"
}

test "an entry keeps its number in any order, and that number isn't searched" {
  set_time_limit(120s)
  tab = visit.kemps()
  visit.paste_page(tab, ["HIGH STREET:", "Pike | 3", "Oddie | 7", "Marl | 40"])
  tab.click("Save")
  searches: List<(Text, Text)> = [("2", ""), ("3", "Pike"), ("", "Pike Oddie Marl")]
  for (words, found) in searches {
    tab.type(css("input[type=search]"), words)
    test_tabs.wait(1s)
    expect (words, tab.texts(css(".row-link")).join(" ")) == (words, found)
  }

  tab.click(css("th button", showing: "Entry"))
  numbers_and_titles = css("tbody td:first-child, .row-link")
  sorted: List<Text> = ["3", "Marl", "2", "Oddie", "1", "Pike"]
  expect tab.texts(numbers_and_titles) == sorted
  tab.click("Oddie")
  tab.back()
  expect tab.texts(numbers_and_titles) == sorted
  tab.reload()
  expect tab.texts(numbers_and_titles) == sorted
}
