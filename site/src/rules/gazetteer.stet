// Every address that every building has had, with the years in which it could have had it.
import ./address { key_of }
import ./succession { Label }
import ./town { Building, BuildingId, Town }
import ./years { Span, Year }

// An address in the form in which it's compared.
pub data Keys { house: Text, number: Text, street: Text }

pub data Listing { building: BuildingId, number: Text, street: Text, years: Span, keys: Keys }

pub fn keys_of(house: Str, number: Str, street: Str) -> Keys {
  claim result.house == key_of(house)
  claim result.number == key_of(number) and result.street == key_of(street)

  Keys { house: key_of(house), number: key_of(number), street: key_of(street) }
}

// `streets` and `houses` have the key of every name in the records, even one that has no listing.
pub type Gazetteer {
  pub readonly town: Town,
  pub readonly listings: List<Listing>,
  pub readonly streets: Set<Text>,
  pub readonly houses: Set<Text>,
}
  // No building has an address before it was built, or after it was pulled down.
  claim every listing in @listings {
    @town.buildings.get(listing.building) is some(building) and is_within_life(listing, building)
  }
  // Every listing is an address that the records give its building.
  claim every listing in @listings { is_recorded(listing, @town) }
  // It's compared by the keys of its own number and street, and of its own building's name.
  claim every listing in @listings {
    @town.buildings.get(listing.building) is some(building)
      and listing.keys == keys_of(building.name, listing.number, listing.street)
  }
  // And no address that a building could have had is left out.
  claim every id, _ in @town.buildings { has_every_address(@listings, @town, id) }
  // The names that it recognises are just those that the records have ever had.
  claim every key: Text {
    @streets.has(key) == any _, street in @town.streets {
      any name in street.names() { key_of(name.text) == key }
    }
  }
  claim every key: Text {
    @houses.has(key) == any _, building in @town.buildings { key_of(building.name) == key }
  }

// Whether a listing pairs one of its street's names with one of its building's own numbers, for
// just the years in which the two could have gone together.
pub spec fn is_recorded(listing: Listing, town: Town) -> Bool {
  opaque

  building = town.buildings.get(listing.building) else return false
  street = town.streets.get(building.street) else return false
  names = street.names()
  numbers = town.numbers_of(listing.building, building)
  any name in names {
    listing.street == name.text and has_own_number(listing, building, name.tenure(names), numbers)
  }
}

pub spec fn has_own_number(
  listing: Listing,
  building: Building,
  in_use: Span,
  numbers: [Label],
) -> Bool {
  any number in numbers {
    listing.number == number.text
      and years_with(building, in_use, number.tenure(numbers)) == listing.years
  }
}

pub spec fn has_every_address(listings: [Listing], town: Town, id: BuildingId) -> Bool {
  opaque

  building = town.buildings.get(id) else return true
  street = town.streets.get(building.street) else return true
  names = street.names()
  numbers = town.numbers_of(id, building)
  every name in names {
    has_every_number(listings, id, building, name, name.tenure(names), numbers)
  }
}

spec fn has_every_number(
  listings: [Listing],
  id: BuildingId,
  building: Building,
  name: Label,
  in_use: Span,
  numbers: [Label],
) -> Bool {
  every number in numbers {
    if years_with(building, in_use, number.tenure(numbers)) is some(span) {
      listings.has(listing_for(id, building, name, number, span))
    }
  }
}

pub spec fn is_within_life(listing: Listing, building: Building) -> Bool {
  building.built.span.first <= listing.years.first
    and (if building.demolished is some(end) { listing.years.last <= end.span.last } else { true })
}

pub fn Gazetteer.new(take town: Town) -> Gazetteer {
  listings = town.buildings.keys().flat_map(id => listings_of(town, id))

  // Stated before the names are gathered, which would otherwise swamp the search for its proof.
  prove every id, _ in town.buildings { has_every_address(listings, town, id) }

  street_names = town.streets.values().flat_map(street => street.names())
  streets = Set.of(street_names.map(name => key_of(name.text)))
  houses = Set.of(town.buildings.map((_, building) => key_of(building.name)))
  Gazetteer { town, listings, streets, houses }
}

pub fn listings_of(town: Town, id: BuildingId) -> List<Listing> {
  claim every listing in result {
    listing.building == id
      and town.buildings.get(id) is some(found)
      and is_within_life(listing, found)
      and listing.keys == keys_of(found.name, listing.number, listing.street)
  }

  claim every listing in result { is_recorded(listing, town) }
  claim has_every_address(result, town, id)

  building = town.buildings.get(id) else return []
  names = (town.streets.get(building.street) else return []).names()
  numbers = town.numbers_of(id, building)
  var listings = List<Listing>()
  for at, name in names {
    invariant every listing in listings {
      listing.building == id
        and is_within_life(listing, building)
        and listing.keys == keys_of(building.name, listing.number, listing.street)
    }

    invariant every listing in listings { is_recorded(listing, town) }
    invariant every done in 0..at {
      has_every_number(listings, id, building, names[done], names[done].tenure(names), numbers)
    }

    listings.append(listings_under(id, building, name, name.tenure(names), numbers))
  }

  listings
}

// Returns a building's listings under one of its street's names.
fn listings_under(
  id: BuildingId,
  building: Building,
  name: Label,
  in_use: Span,
  numbers: [Label],
) -> List<Listing> {
  claim every listing in result { listing.building == id and is_within_life(listing, building) }
  claim every listing in result {
    listing.street == name.text
      and has_own_number(listing, building, in_use, numbers)
      and listing.keys == keys_of(building.name, listing.number, listing.street)
  }

  claim has_every_number(result, id, building, name, in_use, numbers)

  numbers.filter_map(number => {
    span = try years_with(building, in_use, number.tenure(numbers))
    listing_for(id, building, name, number, span)
  })
}

// The years in which a building could have stood with both a street's name and a number.
pub fn years_with(building: Building, name_in_use: Span, number_in_use: Span) -> Span? {
  claim every year: Year {
    (result is some(span) and span.has(year))
      == (building.could_stand_in(year) and name_in_use.has(year) and number_in_use.has(year))
  }

  (try name_in_use.shared_with(number_in_use)).shared_with(try building.life())
}

pub fn listing_for(
  id: BuildingId,
  building: Building,
  name: Label,
  number: Label,
  span: Span,
) -> Listing {
  claim result.building == id and result.years == span
  claim result.street == name.text and result.number == number.text

  keys = keys_of(building.name, number.text, name.text)
  Listing { building: id, number: number.text, street: name.text, years: span, keys }
}
