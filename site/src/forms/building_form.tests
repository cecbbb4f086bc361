import test_tabs { css }
import ../rules/hamlet
import ../rules/source { Decision }
import ../visit

with test_tabs

test "a new building takes in a source that had nowhere to go, and appears on the map" {
  set_time_limit(120s)
  tab = visit.hamlet_at("/streets")
  tab.click("Add a building in High Street")
  tab.type("First number", "4")
  tab.type("Built", "1924")
  tab.type("Pulled down", "1926")
  tab.type("Plot on the map", "South side, plot 1 from the west")
  tab.type("Storeys", "1")
  expect tab.texts(css("aside .title, .move dd"))
    == ["Rubble", "no building Unplaced", "the old 4 High Street Certain"]
  tab.click("Save")
  tab.visit("/sources/15")
  expect visit.marked(tab) == (["4"], [])
  expect tab.attribute(css("#whereabouts svg"), "aria-label") == "Town house, brick, 1 storey"
}

test "a building that's found to be newer loses its earlier sources, even a decided one" {
  set_time_limit(120s)
  var archive = hamlet.filed()
  archive.apply(
    :decide(hamlet.bunting, Decision { building: hamlet.bell, reason: "", fitted: true }, Map())
  )

  tab = visit.archive_at(archive, "/buildings/5")
  tab.click("Correct this record")
  tab.type("Built", "1910")
  expect tab.texts(css(".move dd")) == [
    "Bell Certain",
    "no building Unplaced",
    "Bell Decided",
    "Bakery Certain Its decision is set aside.",
  ]
  tab.click("Save")
  expect tab.texts(css("#certain .title, #possible .title")) == []
  tab.click("To decide (3)")
  tab.click("Bunting")
  expect tab.has_text(css("#whereabouts .alert"), "That decision is set aside")
}

test "removing a building keeps its sources" {
  tab = visit.hamlet_at("/buildings/5")
  tab.click("Correct this record")
  tab.click("Remove")
  expect tab.is_visible("2 sources would move. You can undo this.")
  tab.click("Yes, remove it")
  expect tab.address() == "/streets" and visit.saved(tab).sources == hamlet.filed().sources
}
