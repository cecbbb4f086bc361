import test_tabs { css }
import ../visit

with test_tabs

test "a building's pane gathers its own sources, and warns of its namesake" {
  tab = visit.hamlet_at("/")
  tab.click("Bakery on the map")
  expect tab.is_visible("Now 3 High Street · built 1850")
  expect tab.texts(css("#certain h2, #possible h2"))
    == ["Certain sources (2)", "Possible sources (1)"]
  expect tab.texts(css("#certain .title")) == ["Snow", "Loaves"]
  expect tab.texts(css("#possible .title")) == ["Bunting"]
  expect tab.is_visible("It could instead be Bell.")
  expect tab.texts(css("#namesakes p")) == ["Known as 3 High Street, 1872–1903"]
  expect visit.marked(tab) == (["2"], [])

  tab.click("Bell")
  expect tab.texts(css("#certain .title")) == ["Dray"]
  expect tab.texts(css("#possible .title")) == ["Bunting"]
}

test "a new building has nothing from before its time, and turns the map to it" {
  tab = visit.hamlet_at("/buildings/7")
  expect tab.is_visible("Nothing is surely about this building yet.")
  expect tab.is_visible("No other source could be about it.")
  expect tab.value("Year on the map") == "1926"
}

test "a link to a building that isn't there says so" {
  expect visit.hamlet_at("/buildings/99").is_visible("This building isn’t in the index")
}
