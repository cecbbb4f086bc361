import ../rules/hamlet

fn verdict(built: Str, demolished: Str, plot: Plot?) -> Text {
  typed = BuildingDraft { street: hamlet.high_street, first_number: "9", built, demolished, plot }
  _ = typed.finish(hamlet.town(), 2027) catch problem { return problem.message }
  "fine"
}

test "a draft that's left alone gives the same building back" {
  recorded = hamlet.town()
  for id, building in recorded.buildings {
    expect start(id, building).finish(recorded, 2027) == building
  }
}

test "a building has to go up before it comes down" {
  expect verdict("1900", "1899", none) == "It can’t have gone before it was built."
  expect verdict("the 1900s", "1905", none) == "fine"
}

test "a plot takes one building at a time" {
  taken = "Another building stood on that plot at the same time."
  expect verdict("1800", each("1850", "c. 1852"), 0) == "fine"
  expect verdict("1800", "1851", 0) == taken
  expect verdict("unknown", "", 0) == taken
  expect verdict("1800", "", 3) == "fine"
}

test "a building needs a number or a name, which an address could find" {
  typed = BuildingDraft { street: hamlet.high_street, built: "1900" }
  finished = BuildingDraft { ..typed, name: " Ivy Cottage " }.finish(hamlet.town(), 2027)
  expect finished.name == "Ivy Cottage" and finished.first_number == ""

  (first_number, name) = each((" ", ""), ("12-14", ""), ("", "Ivy Cottage 2"))
  expect BuildingDraft { ..typed, first_number, name }.finish(hamlet.town(), 2027) fails Problem {
    ..,
  }
}
