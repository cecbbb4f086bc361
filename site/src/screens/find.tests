import test_tabs { BrowserTab, css, open_tab, role }
import ../visit

with test_tabs

fn ask(tab: BrowserTab, written: Str, when: Str) -> Text {
  tab.type("Address", written)
  tab.type("When", when)
  tab.texts(css("#answer > p")).join("")
}

test "the first screen shows an address that has changed hands" {
  tab = open_tab("/")
  expect tab.texts(css("#answer .title")) == ["The Blue Boar"]
  expect tab.texts(css("#others .title")) == ["7 High Street"]
  tab.click("3 Station Rd, the 1920s")
  expect tab.texts(css("#answer .title")) == ["3 Old Station Road", "3 Station Road"]
}

test "the date settles which building an address means" {
  tab = visit.hamlet_at("/")
  expect ask(tab, "3 high st", "1890") == "Certain Only one building had this address at that date."
  expect tab.texts(css("#answer .title, #answer .count"))
    == ["Bell", "1 certain source, 1 possible"]
  expect tab.texts(css("#others .title, #others .count"))
    == ["Bakery", "2 certain sources, 1 possible"]
  expect tab.texts(css(".timeline li.faint")) == ["Bakery from 1903"]
  expect visit.marked(tab) == (["3"], []) and tab.value("Year on the map") == "1890"

  expect ask(tab, "3 high st", "the 1900s")
    == "Possible 2 buildings could have had this address at that date."
  expect tab.texts(css("#answer .title, .condition"))
    == ["Bakery", "Fits 1903–1909", "Bell", "Fits 1900–1903"]
  expect visit.marked(tab) == ([], ["3", "5"])

  tab.type("When", "Today")
  expect tab.texts(css("#answer .title")) == ["Bakery"]
}

test "each kind of doubt is explained" {
  set_time_limit(120s)
  tab = visit.hamlet_at("/")
  expect ask(tab, "4 High St", "1925") == "Unplaced No building had this address at that date."
  expect ask(tab, "40 High St", "").ends_with("never had that number under that name.")
  expect ask(tab, "4 Pig Lane", "")
    .ends_with("No street or house in the records goes by that name.")
  expect ask(tab, "High Street", "1900").starts_with("Possible Only the street is known")
  expect ask(tab, "Station Road, Bell", "1900")
    == "Possible One building has that name, but not in the street that’s given."
  expect ask(tab, "Villa", "1885").starts_with("Possible One building fits, but")
}

test "a number for an unrecorded name is pointed out, beside any other doubt" {
  set_time_limit(120s)
  tab = visit.hamlet_at("/")
  doubts = [
    ("5 (late 3) High St", "1910", "One building fits."),
    (
      "2 Albert Ter & 1 Gallows La",
      "1885",
      "One building fits, but it may not have been standing at that date.",
    ),
    ("5 (late 3) High St", "1903", "2 buildings could have had this address at that date."),
    (
      "2 Albert Ter, High St",
      "1910",
      "Only the street is known, so it could be any building that stood there.",
    ),
  ]
  for (written, when, reason) in doubts {
    expect ask(tab, written, when) == "Possible {reason} Part of the address wasn’t recognised."
  }
}

test "two addresses find a building each" {
  tab = visit.hamlet_at("/")
  expect ask(tab, "High st. 3, Station rd 1", "1895")
    == "Possible 2 buildings could have had this address at that date."
  expect tab.texts(css("#answer .title")) == ["Bell", "Hotel"]
  expect tab.texts(css("#others .title")) == ["Bakery", "Villa"]
  expect tab.texts(css(".timeline li.faint")) == ["Bakery from 1903", "Villa from 1926"]
}

test "a date that can't be read gives a hint, and no answer" {
  tab = visit.hamlet_at("/")
  expect ask(tab, "3 High St", "long ago") == ""
  expect tab.is_visible("Try 1903, 1901–05, c. 1900 or the 1920s.")
  expect visit.marked(tab) == ([], [])
}

test "old addresses are suggested, and Back returns to the question" {
  tab = visit.hamlet_at("/")
  tab.type("Address", "gallows")
  tab.click(role(:option, "1 Gallows Lane"))
  tab.click("Villa")
  tab.back()
  expect tab.value("Address") == "1 Gallows Lane"
}

test "a blank date means any year" {
  tab = visit.hamlet_at("/")
  expect ask(tab, "3 High St", " ").starts_with("Possible 2 buildings")
  expect tab.texts(css(".condition")) == ["Fits from 1903", "Fits 1872–1903"]
}

test "a visitor isn't told that a recorded house is unknown" {
  expect ask(visit.hamlet_at("/"), "The Bell, Loamshire", "1900")
    == "Possible One building fits. The address names Bell, but not its street."
}

test "a house's name that leaves the answer open is pointed out" {
  set_time_limit(120s)
  tab = visit.hamlet_at("/")
  stray = "The address names Villa, but not its street."
  expect ask(tab, "The Villa & 3 High St", "1895")
    == "Possible 2 buildings could have had this address at that date. {stray}"
  expect tab.texts(css("#answer .title")) == ["Bell", "Villa"]
  expect ask(tab, "The Villa & 3 High St", "1875") == "Possible One building fits. {stray}"
  expect tab.texts(css("#answer .title, #others .title")) == ["Bell", "Bakery", "Villa"]

  expect ask(tab, "The Villa, High St", "1895")
    == "Possible 4 buildings could have had this address at that date. {stray}"
  expect tab.count(css(".timeline")) == 0
  expect ask(tab, "The Villa, flat above", "1895") == "Possible One building fits. {stray}"
  expect tab.texts(css(".timeline li.faint")) == ["1 Station Road from 1926"]

  expect ask(tab, "Cinema, 4 High St", "1910")
    == "Possible One building fits. The address names Cinema, which is a different building."
  expect tab.texts(css("#answer .title")) == ["Forge"]
}

test "an address that says it's unsure is pointed out, beside any other doubt" {
  set_time_limit(120s)
  tab = visit.hamlet_at("/")
  nearby = "A word such as “opposite” or “near” comes before a number, so it may mean a neighbour."
  expect ask(tab, "Behind 3 High St", "1895") == "Possible One building fits. {nearby}"
  expect tab.texts(css("#answer .title")) == ["Bell"] and visit.marked(tab) == ([], ["3"])
  expect ask(tab, "Nr. 3? High St", "1903")
    == "Possible 2 buildings could have had this address at that date. "
      + "The address has a question mark. {nearby}"
}

// The status that Find gives an address in 1950, and its buildings, with the odd side first.
fn found_in_1950(tab: BrowserTab, written: Str) -> Text {
  _ = ask(tab, written, "1950")
  tab.texts(css("#answer .badge, #answer .title")).join(", ").replace(" High Street", "")
}

test "Find reads a range however it's written, unless something stands beside its dash" {
  set_time_limit(120s)
  tab = open_tab("/")
  six = "Possible, Bank House, The Blue Boar, 15, 10, 12, Post Office"
  for (written, found) in [
    ("No. 10-No. 9 High St", "Possible, Corn Exchange, 10"),
    ("10--9 High St", six),
    ("10-9 High St", six),
    ("7-5-3 High St", "Possible, 3, 5, 7, 4, 6"),
    ("3-5 to No. 7 High St", "Possible, 3, 5, 7, 4, 6"),
    ("3-, 7 High St", "Possible, 3, 7"),
    ("3-(7) High St", "Possible, 3, 7"),
    ("3bis-7 High St", "Certain, 7"),
    ("1- High St", "Certain, 1"),
  ] {
    expect (written, found_in_1950(tab, written)) == (written, found)
  }
}

test "Find takes a range after a flat for more flats, unless it has two dashes or a “No.”" {
  set_time_limit(120s)
  tab = open_tab("/")
  whole_street = found_in_1950(tab, "High St")
  expect whole_street.starts_with("Possible") and tab.count(css("#answer .title")) == 15
  expect found_in_1950(tab, "Flat 2 - 7 High St") == whole_street
  expect found_in_1950(tab, "Flat 1--3, 12 High St") == "Possible, 3, 12"
  expect found_in_1950(tab, "Flats 1 to 3, 12 High St") == "Certain, 12"
  expect found_in_1950(tab, "Flat 2 & 3 - No. 7 High St") == "Certain, 7"
}
