// Every address that every building has had, with the years in which it could have had it.
import ./address { key_of }
import ./succession { Label }
import ./town { Building, BuildingId, Town }
import ./years { Span, Year }

// An address in the form in which it's compared.
pub data Keys { house: Text, number: Text, street: Text }

pub data Listing { building: BuildingId, number: Text, street: Text, years: Span, keys: Keys }

pub fn keys_of(house: Str, number: Str, street: Str) -> Keys {
  Keys { house: key_of(house), number: key_of(number), street: key_of(street) }
}

pub type Gazetteer { pub readonly town: Town, pub readonly listings: List<Listing> }
  // No building has an address before it was built, or after it was pulled down.
  claim every listing in @listings {
    @town.buildings.get(listing.building) is some(building) and is_within_life(listing, building)
  }

pub spec fn is_within_life(listing: Listing, building: Building) -> Bool {
  building.built.span.first <= listing.years.first
    and (if building.demolished is some(end) { listing.years.last <= end.span.last } else { true })
}

pub fn Gazetteer.new(take records: Town) -> Gazetteer {
  listings = records.buildings.keys().flat_map(id => listings_of(records, id))
  Gazetteer { town: records, listings }
}

pub fn listings_of(records: Town, id: BuildingId) -> List<Listing> {
  claim every listing in result {
    listing.building == id
      and records.buildings.get(id) is some(found)
      and is_within_life(listing, found)
  }

  building = records.buildings.get(id) else return []
  names = (records.streets.get(building.street) else return []).names()
  numbers = records.numbers_of(id, building)
  names.flat_map(name => numbers.filter_map(number => {
    both = try name.tenure(names).shared_with(number.tenure(numbers))
    Listing {
      building: id,
      number: number.text,
      street: name.text,
      years: try both.shared_with(try building.life()),
      keys: keys_of(building.name, number.text, name.text),
    }
  }))
}
