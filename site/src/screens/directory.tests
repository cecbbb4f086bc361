import test_tabs { css }
import ../visit

with test_tabs

test "a directory is added and listed in Sources, and can be corrected and removed" {
  set_time_limit(120s)
  tab = visit.hamlet_at("/sources")
  expect not tab.is_visible("Directories")
  tab.click("Add a directory")
  expect tab.is_visible("Give the directory its name.")
  tab.type("Name", "Kemp's Directory")
  expect tab.is_disabled("Save")
  tab.type("When", "1902")
  tab.click("Save")
  expect tab.address() == "/directories/16"
  expect tab.texts(css("nav [aria-current]")) == ["Sources"]

  tab.click("Correct this record")
  tab.type("Shelf mark", "LH/K/1")
  tab.click("Save")
  tab.click("Sources")
  expect tab.is_visible("Directories")
  expect tab.texts(css("#directories li > *")) == ["Kemp's Directory", "1902 · LH/K/1"]

  tab.click("Kemp's Directory")
  tab.click("Correct this record")
  tab.click("Remove")
  tab.click("Yes, remove it")
  expect tab.address() == "/sources" and visit.saved(tab).directories.is_empty()
  tab.visit("/directories/16")
  expect tab.is_visible("This directory isn’t in the index")
}
