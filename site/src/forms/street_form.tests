import test_tabs { css }
import ../rules/archive { Archive }
import ../visit

with test_tabs

test "correcting a renaming shows what moves" {
  tab = visit.hamlet_at("/streets")
  tab.click("Edit names of High Street")
  expect not tab.is_visible("Remove")
  tab.type("Date of name 1", "1897")
  expect tab.texts(css("aside .title, .move dd"))
    == ["Dray", "Bell Certain", "no building Unplaced"]
}

test "a street can be added to an empty index, with its half-filled rows seen to, and removed" {
  tab = visit.archive_at(Archive(), "/streets")
  tab.click("Add a street")
  tab.type("Earliest name", "Pig Lane")
  tab.type("Route on the map", "West out of town")
  for _ in 0..3 { tab.click("Add a renaming") }
  tab.type("Date of name 1", "1880")
  tab.type("New name 2", "Albert Road")
  tab.type("Date of name 2", "c. 1890")
  expect tab.is_visible("Give each renaming its new name.")
  tab.click("Drop name 1")
  tab.click("Save")
  expect tab.texts(css(".chronicle strong, .chronicle span")) == ["c. 1890", "Renamed Albert Road."]
  expect visit.saved(tab).town.streets.values()[0].way == :west

  tab.click("Edit names of Albert Road")
  tab.click("Remove")
  tab.click("Yes, remove it")
  expect tab.is_visible("There are no streets yet.")
}

test "a street that was renamed at an unknown date has only its new name today" {
  tab = visit.hamlet_at("/streets")
  tab.click("Edit names of High Street")
  tab.type("Date of name 1", "unknown")
  tab.click("Save")
  expect tab.texts(css("h2"))[0] == "High Street"
}
