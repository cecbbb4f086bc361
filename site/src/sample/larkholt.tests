import ../rules/gazetteer { Gazetteer }
import ../rules/index { Index }
import ../rules/naming
import ../rules/placement { Status }
import ../rules/town { Town }

fn titles(status: Status) -> List<Text> {
  sample = archive()
  found = Index.of(sample).sources.filter(placed => placed.placement.status == status)
  found.map(placed => sample.sources[placed.source].details.title).sorted()
}

test "only the sources that are meant to be puzzles are in doubt" {
  expect titles(:possible) == [
    "A crowd in the rain", "A family and their Morris", "A garden party", "Bunting for the fair",
    "Children with a hoop", "Floodwater at the gate", "Staff on the pavement",
  ]
  expect titles(:unplaced)
    == ["A coal merchant's receipt", "A field postcard", "A postcard from Margate"]
}

test "every building is on the map" {
  town = archive().town
  for _, building in town.buildings {
    expect town.streets[building.street].way is some(way)
      and building.plot is some(plot)
      and way.has_plot(plot)
  }
}

// Where a directory's entry would be listed, as in "Possible: Rose Cottage, The Forge".
fn listed(written: Str, when: Str) -> Text { listed_in(archive().town, written, when) }

fn listed_in(recorded: Town, written: Str, when: Str) -> Text {
  places = Gazetteer(recorded)
  placed = placement.place(places, paper(:directory, written, when, "An entry"))
  names = placed.buildings.map(id => naming.mention(places, id))
  "{placed.status.label}: {names.sorted().join(", ")}"
}

test "each of a trader's addresses keeps its own number" {
  expect listed("Pike Thos. baker, 3 High st. & 4 Mill la", "1900")
    == "Possible: Rose Cottage, today’s 5 High Street"
  expect listed("12 High st; res. 2 Hanover st", "1900")
    == "Possible: today’s 10 High Street, today’s 2 Jellicoe Street"
  expect listed("7 High st. & 4 Mill la", "the 1900s")
    == "Possible: Rose Cottage, The Blue Boar, today’s 7 High Street"
}

test "two addresses are certain if only one of them had a building" {
  expect listed("3 High st. & 4 Station rd", "1930") == "Certain: today’s 3 High Street"
}

test "a number in an unrecorded terrace leaves only the street" {
  houses = [1, 2, 3, 4, 5].map(number => "today’s {number} Old Station Road").join(", ")
  expect listed("2 Albert Terrace, Station Road", "1900")
    == "Possible: Railway Hotel, The Maltings, {houses}"
}

test "a number that belongs to an unrecorded name is never certain" {
  expect listed("13 (late 7) High Street", "1905") == "Possible: today’s 7 High Street"
}

test "one address is still certain, whatever is written around it" {
  written = each(
    "High Street, No. 12",
    "High Street 12, Loamshire",
    "Flat 2, 12 High Street",
    "12 High Street, Larkholt 4",
    "12 High Street, corner of Mill Lane",
  )
  expect listed(written, "1900") == "Certain: today’s 10 High Street"
}

test "a range or a choice of numbers loses none of its houses" {
  houses = [3, 4, 5, 6, 7].map(number => "today’s {number} High Street")
  expect listed(each("Nos. 3 to 7 High St", "2a-7 High St"), "1930")
    == "Possible: {houses.join(", ")}"
  expect listed("3 or 5 High St", "1930") == "Possible: {houses[0]}, {houses[2]}"
}

test "a range keeps the houses between, with “No.” at its ends or with several hyphens" {
  for written in ["No. 7-No. 9 Mill Lane", "7--9 Mill Lane", "7 -- 9 Mill Lane"] {
    expect (written, listed(written, "1990")) == (written, "Possible: Lark Mill, Mill House")
  }

  houses = [3, 4, 5, 6, 7].map(number => "today’s {number} High Street").join(", ")
  for written in ["No. 3–No. 7 High St", "3-No. 7 High St", "High St 3--7", "3  -  7 High St"] {
    expect (written, listed(written, "1950")) == (written, "Possible: {houses}")
  }
}

test "a comma makes no range, and nor does a dash beside a flat or a name" {
  expect listed("No. 3, No. 7 High St", "1950")
    == "Possible: today’s 3 High Street, today’s 7 High Street"
  expect listed(each("Flat 2 - No. 7 High St", "7 -- High St"), "1950")
    == "Certain: today’s 7 High Street"
}

test "the second of two flats isn't taken for a house" {
  expect listed("Flat 2 & 3, High St", "1930") == listed("High St", "1930")
  expect listed(each("Flats 1, 2 & 3, 12 High St", "Flat 2/1, 12 High St"), "1930")
    == "Certain: today’s 12 High Street"
}

test "a house isn't certain by its name if the address puts it in another street" {
  expect listed(each("Jellicoe Street, Post Office", "Jellicoe St (Post Office)"), "1930")
    == "Possible: Post Office"
  expect listed(each("Post Office", "High St, Post Office", "Corn St, Post Office"), "1930")
    == "Certain: Post Office"
}

test "a house that's named before another street's address is listed too, if it was standing" {
  expect listed("The Vicarage & 3 High St", "1900")
    == "Possible: The Vicarage, today’s 5 High Street"
  expect listed("The Blue Boar & 4 Mill la", "1900") == "Possible: Rose Cottage, The Blue Boar"
  expect listed("Jubilee Villa & 3 High St", "1890") == "Possible: today’s 5 High Street"
}

test "a house is possible by its name, whatever comes after it" {
  expect listed(each("Rose Cottage, flat above", "Rose Cottage, Loamshire"), "1900")
    == "Possible: Rose Cottage"

  street = listed("High Street", "1900")
  expect street.split(',').list().size == 16
  expect listed("Rose Cottage, High Street", "1900")
    == street.replace("Post Office", "Post Office, Rose Cottage")
}

test "a house's own street tells it from another of the same name" {
  var recorded = archive().town
  expect listed_in(recorded, "Rose Cottage, Mill Lane", "1900") == "Certain: Rose Cottage"

  places = Gazetteer(recorded)
  for id, edit building in recorded.buildings {
    if naming.title(places, id) == "2 Church Walk" { building.name = "Rose Cottage" }
  }

  expect listed_in(recorded, "Rose Cottage, Mill Lane", "1900") == "Certain: Rose Cottage"
  expect listed_in(recorded, "Rose Cottage, Loamshire", "1900")
    == "Possible: Rose Cottage, Rose Cottage"
}

test "a source that names one house isn't certain under another at the same number" {
  expect listed("Regal Cinema, 8 High Street", "1910") == "Possible: The Forge"
  expect listed("Regal Cinema, 8 High Street", "1936") == "Certain: Regal Cinema"
  expect listed("The Forge, 8 High Street", "1910") == "Certain: The Forge"
  expect listed("The Forge, Regal Cinema, High Street", "1936") == "Possible: Regal Cinema"
}

test "an address that says it's unsure keeps its building, but isn't certain" {
  written =
    each("Opposite 7 High St", "OPP. No. 7, High St", "Next door to 7 High St", "7? High St")
  expect listed(written, "1900") == "Possible: The Blue Boar"
}

test "other words around a number leave it certain" {
  written = each("7 High St, near Mill Lane", "Rear of 7 High St", "7 High St, Othertown")
  expect listed(written, "1900") == "Certain: The Blue Boar"
  expect listed("Shop 2, High St", "1930") == "Certain: today’s 2 High Street"
}
