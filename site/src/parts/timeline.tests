import test_tabs { css }
import ../visit

test "an open end doesn't stretch the scale" {
  expect scale_for([years.all_time], 2027) == Scale { from: 1900, to: 2028, step: 50 }
  expect scale_for([years.only(1702)], 2027) == Scale { from: 1700, to: 2028, step: 100 }
}

test "a building's addresses are drawn to scale" with test_tabs {
  tab = visit.hamlet_at("/buildings/4")
  expect tab.texts(css(".timeline li"))
    == ["2 Corn Street 1850–1872", "2 High Street 1872–1903", "3 High Street from 1903"]

  at_1850 = tab.bounding_box(css(".axis span", text: "1850")).x
  one_year = (tab.bounding_box(css(".axis span", text: "1950")).x - at_1850) / 100.0
  second = tab.bounding_boxes(css(".timeline .bar"))[1]
  expect ((second.x - at_1850) / one_year).round() == 22.0
  expect (second.width / one_year).round() == 32.0
}

test "a source's date is a band across the years that it could mean" with test_tabs {
  tab = visit.hamlet_at("/sources/12")
  at_1900 = tab.bounding_box(css(".axis span", text: "1900")).x
  one_year = (tab.bounding_box(css(".axis span", text: "1950")).x - at_1900) / 50.0
  band = tab.bounding_box(css(".asked"))
  expect (band.x - at_1900).abs() < 0.1 and (band.width / one_year).round() == 10.0
}
