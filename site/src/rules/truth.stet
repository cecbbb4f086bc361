// The harm that the index must never do is to lose a source from the building that it's really
// about, or to file it under somebody else's. This states those without saying how it's looked up.
import ./address
import ./gazetteer { Gazetteer }
import ./lookup
import ./placement
import ./source { Source }
import ./succession { was_in_use }
import ./town { BuildingId }
import ./years { Year }

// What really happened, which the records give only loosely. The source was made in `year`, about
// `building`. The street's names and the building's numbers were given in `named_in` and
// `numbered_in`, and the source used the ones at the positions `name` and `number`.
pub data Truth {
  building: BuildingId,
  year: Year,
  named_in: List<Year>,
  numbered_in: List<Year>,
  name: Int,
  number: Int,
}

pub proof fn the_true_building_is_listed(places: Gazetteer, source: Source, truth: Truth) {
  require places.town.buildings.has(truth.building)

  spec building = places.town.buildings[truth.building]

  require places.town.streets.has(building.street)

  spec names = places.town.streets[building.street].names()
  spec numbers = places.town.numbers_of(truth.building, building)

  require source.decision is none and source.details.date.span.has(truth.year)
  require building.built.span.first <= truth.year
  require if building.demolished is some(end) { truth.year <= end.span.last }
  require was_in_use(names, truth.named_in, truth.name, truth.year)
  require was_in_use(numbers, truth.numbered_in, truth.number, truth.year)
  require any part in source.reading(places).parts {
    part.name == address.key_of(names[truth.name].text)
      and part.numbers.has(address.key_of(numbers[truth.number].text))
  }

  // This only rules out running out of memory.
  require gazetteer.keys_of(
    building.name,
    numbers[truth.number].text,
    names[truth.name].text,
  ) returns _

  claim placement.place(places, source).buildings.has(truth.building)

  // The true year is in the tenures of both the name and the number.
  succession.tenure_covers_the_truth(names, truth.named_in, truth.name, truth.year)
  succession.tenure_covers_the_truth(numbers, truth.numbered_in, truth.number, truth.year)

  // So the gazetteer has a listing for the two together, which the lookup finds.
  (name, number) = (names[truth.name], numbers[truth.number])
  found = gazetteer.years_with(building, name.tenure(names), number.tenure(numbers))
  if found is some(span) {
    prove places.listings.has(gazetteer.listing_for(truth.building, building, name, number, span))
  }

  prove lookup.could_mean(places, source.reading(places), source.details.date.span, truth.building)
}

// A source that numbers a recorded street is never under a building by a number that was written
// for another name. It gives the building's name, or else its street and its number together.
pub proof fn no_number_is_borrowed(places: Gazetteer, source: Source, id: BuildingId) {
  spec parts = source.reading(places).parts

  require source.decision is none and placement.place(places, source).buildings.has(id)
  require any part in parts {
    places.streets.has(part.name) and not part.numbers.is_empty()
  }

  claim any listing in places.listings {
    listing.building == id
      and listing.years.overlaps(source.details.date.span)
      and any part in parts {
        part.name == listing.keys.house
          or (part.name == listing.keys.street and part.numbers.has(listing.keys.number))
      }
  }
}
