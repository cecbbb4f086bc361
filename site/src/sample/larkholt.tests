import ../rules/gazetteer { Gazetteer }
import ../rules/index { Index }
import ../rules/naming
import ../rules/placement { Status }

fn titles(status: Status) -> List<Text> {
  sample = records()
  entries = Index.of(sample).entries.filter(entry => entry.placement.status == status)
  entries.map(entry => sample.sources[entry.source].details.title).sorted()
}

test "only the sources that are meant to be puzzles are in doubt" {
  expect titles(:possible) == [
    "A crowd in the rain", "A family and their Morris", "A garden party", "Bunting for the fair",
    "Children with a hoop", "Floodwater at the gate", "Staff on the pavement",
  ]
  expect titles(:unplaced)
    == ["A coal merchant's receipt", "A field postcard", "A postcard from Margate"]
}

test "every building is on the map" {
  town = records().town
  for _, building in town.buildings {
    expect town.streets[building.street].way is some(way)
      and building.plot is some(plot)
      and way.has_plot(plot)
  }
}

// Where a directory's entry would be listed, as in "Possible: Rose Cottage, The Forge".
fn listed(written: Str, when: Str) -> Text {
  places = Gazetteer(records().town)
  placed = placement.place(places, paper(:directory, written, when, "An entry"))
  names = placed.buildings.map(id => naming.mention(places, id))
  "{placed.status.label}: {names.sorted().join(", ")}"
}

test "each of a trader's addresses keeps its own number" {
  expect listed("Pike Thos. baker, 3 High st. & 4 Mill la", "1900")
    == "Possible: Rose Cottage, today’s 5 High Street"
  expect listed("12 High st; res. 2 Hanover st", "1900")
    == "Possible: today’s 10 High Street, today’s 2 Jellicoe Street"
  expect listed("7 High st. & 4 Mill la", "the 1900s")
    == "Possible: Rose Cottage, The Blue Boar, today’s 7 High Street"
}

test "two addresses are certain if only one of them had a building" {
  expect listed("3 High st. & 4 Station rd", "1930") == "Certain: today’s 3 High Street"
}

test "a number in an unrecorded terrace leaves only the street" {
  houses = [1, 2, 3, 4, 5].map(number => "today’s {number} Old Station Road").join(", ")
  expect listed("2 Albert Terrace, Station Road", "1900")
    == "Possible: Railway Hotel, The Maltings, {houses}"
}

test "a number that belongs to an unrecorded name is never certain" {
  expect listed("13 (late 7) High Street", "1905") == "Possible: today’s 7 High Street"
}

test "one address is still certain, whatever is written around it" {
  written = each(
    "High Street, No. 12",
    "High Street 12, Loamshire",
    "Flat 2, 12 High Street",
    "12 High Street, Larkholt 4",
    "12 High Street, corner of Mill Lane",
  )
  expect listed(written, "1900") == "Certain: today’s 10 High Street"
}

test "a range or a choice of numbers loses none of its houses" {
  houses = [3, 4, 5, 6, 7].map(number => "today’s {number} High Street")
  expect listed(each("Nos. 3 to 7 High St", "2a-7 High St"), "1930")
    == "Possible: {houses.join(", ")}"
  expect listed("3 or 5 High St", "1930") == "Possible: {houses[0]}, {houses[2]}"
}

test "the second of two flats isn't taken for a house" {
  expect listed("Flat 2 & 3, High St", "1930") == listed("High St", "1930")
  expect listed(each("Flats 1, 2 & 3, 12 High St", "Flat 2/1, 12 High St"), "1930")
    == "Certain: today’s 12 High Street"
}

test "a house isn't certain by its name if the address puts it in another street" {
  expect listed(each("Jellicoe Street, Post Office", "Jellicoe St (Post Office)"), "1930")
    == "Possible: Post Office"
  expect listed(each("Post Office", "High St, Post Office", "Corn St, Post Office"), "1930")
    == "Certain: Post Office"
}
