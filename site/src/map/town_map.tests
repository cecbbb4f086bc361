import test_tabs { css }
import ../visit

with test_tabs

test "the map has the names, the numbers and the buildings of its year" {
  tab = visit.hamlet_at("/")
  tab.type("Year on the map", "1855")
  expect tab.texts(css(".street-name")) == ["Corn Street", "Station Road", "Gallows Lane"]
  expect tab.texts(css(".footprint")) == ["2", "3", "4"]

  tab.type("Year on the map", "1885")
  expect tab.attribute(css(".footprint.doubtful"), "data-tip") == "Villa"

  tab.type("Year on the map", "1903")
  expect tab.texts(css(".footprint")) == ["2/3", "3/5", "4", "1", "1"]
  expect tab.is_visible("Forge on the map") and not tab.is_visible("Cinema on the map")

  tab.click("Today")
  expect tab.texts(css(".street-name")) == ["High Street", "Old Station Road", "Station Road"]
  expect tab.texts(css(".footprint")) == ["3", "5", "4", "1", "1"]
  expect tab.is_visible("Cinema on the map") and not tab.is_visible("Forge on the map")
}

test "plots are drawn where their names say" {
  tab = visit.hamlet_at("/")
  north_first = tab.bounding_box("Bakery on the map")
  north_second = tab.bounding_box("Bell on the map")
  south_first = tab.bounding_box("Forge on the map")
  expect north_first.x < north_second.x and north_first.y + north_first.height < south_first.y
}
