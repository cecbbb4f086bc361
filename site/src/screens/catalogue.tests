import test_tabs { css }
import ../visit

test "every source is listed by date, and can be searched for" with test_tabs {
  tab = visit.hamlet_at("/sources")
  expect tab.texts(css(".row-link")) == ["Dray", "Bunting", "Snow", "Rubble", "Loaves"]
  expect tab.texts(css("tbody .badge")) == ["Certain", "Possible", "Certain", "Unplaced", "Certain"]
  expect tab.is_visible("5 sources, with every address exactly as it was written.")
  expect tab.is_visible("Bakery or Bell") and tab.is_visible("the 1900s")

  tab.visit("/sources?search=bell")
  expect tab.texts(css(".row-link")) == ["Dray", "Bunting"]
}

test "a source can be searched for by its shelf mark" with test_tabs {
  set_time_limit(120s)
  tab = test_tabs.open_tab("/sources")
  tab.type(css("input[type=search]"), "LH/PHO/001")
  test_tabs.wait(1s)
  expect tab.texts(css(".row-link")) == [visit.bunting]
}
