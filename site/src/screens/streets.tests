import test_tabs { css }
import ../visit

test "each street has its buildings, and its changes in order" with test_tabs {
  tab = visit.hamlet_at("/streets")
  expect tab.texts(css("h2")) == ["High Street", "Old Station Road", "Station Road"]
  expect tab.is_visible("4 buildings · first called Corn Street")
  expect tab.texts(css(".frontage a")) == ["3", "5", "4 (gone)", "4", "1", "1"]
  expect tab.texts(css(".chronicle strong, .chronicle span"))[..4]
    == ["1872", "Renamed High Street.", "1903", "2 buildings renumbered."]
}
