import ../rules/index { Index }
import ../rules/placement { Status }

fn titles(status: Status) -> List<Text> {
  sample = records()
  entries = Index.of(sample).entries.filter(entry => entry.placement.status == status)
  entries.map(entry => sample.sources[entry.source].details.title).sorted()
}

test "only the sources that are meant to be puzzles are in doubt" {
  expect titles(:possible) == [
    "A crowd in the rain", "A family and their Morris", "A garden party", "Bunting for the fair",
    "Children with a hoop", "Floodwater at the gate", "Staff on the pavement",
  ]
  expect titles(:unplaced)
    == ["A coal merchant's receipt", "A field postcard", "A postcard from Margate"]
}

test "every building is on the map" {
  town = records().town
  for _, building in town.buildings {
    expect town.streets[building.street].way is some(way)
      and building.plot is some(plot)
      and way.has_plot(plot)
  }
}
