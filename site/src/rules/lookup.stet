// Finds the buildings that an address could have meant in a span of years.
import ./address { Address }
import ./gazetteer { Gazetteer, Keys, Listing }
import ./town { BuildingId }
import ./years { Span }

// This and `has_name` run for every source and listing, where a loop is quicker than `any`.
pub fn gives_number(address: Address, keys: Keys) -> Bool {
  for part in address.parts {
    if part.name == keys.street and part.numbers.has(keys.number) { return true }
  }

  false
}

// A house's name counts beside its own street's, or at the end, where no street's follows it.
pub fn gives_house_name(address: Address, keys: Keys) -> Bool {
  address.has_name(keys.house)
    and (address.has_name(keys.street) or address.parts.last()?.name == keys.house)
}

// Whether the address gives a recorded house's name where it counts for no house: not at the end,
// and beside no street in which a house of that name has ever had an address.
pub fn is_stray(places: Gazetteer, address: Address, name: Str) -> Bool {
  places.houses.has(name)
    and address.has_name(name)
    and not places.listings.any(it => it.keys.house == name and address.has_name(it.keys.street))
    and address.parts.last()?.name != name
}

pub fn stray_names(places: Gazetteer, address: Address) -> List<Text> {
  claim every name: Text { result.has(name) == is_stray(places, address, name) }

  address.parts.filter(part => is_stray(places, address, part.name)).map(part => part.name)
}

// Whether the address gives a recorded house's name that isn't this building's.
pub fn names_another_house(places: Gazetteer, address: Address, id: BuildingId) -> Bool {
  address.parts.any(part => places.houses.has(part.name) and not is_called(places, id, part.name))
}

pub fn is_called(places: Gazetteer, id: BuildingId, name: Str) -> Bool {
  places.listings.any(it => it.building == id and it.keys.house == name)
}

pub fn has_street(places: Gazetteer, address: Address) -> Bool {
  address.parts.any(part => places.streets.has(part.name))
}

pub fn has_numbered_street(places: Gazetteer, address: Address) -> Bool {
  address.parts.any(part => part.is_numbered() and places.streets.has(part.name))
}

// Whether a number belongs to a name that no street or house in the records has ever had.
pub fn has_unrecognised_part(places: Gazetteer, address: Address) -> Bool {
  address.parts.any(
    part => part.is_numbered()
      and not (places.streets.has(part.name) or places.houses.has(part.name))
  )
}

// Whether a word such as "opposite" comes before a number, and isn't part of a recorded name.
pub fn is_hedged(places: Gazetteer, address: Address) -> Bool {
  address.hedges.any(name => not (places.streets.has(name) or places.houses.has(name)))
}

// Whether the address gives recorded streets, but none in which this building has had an address.
pub fn gives_only_other_streets(places: Gazetteer, address: Address, id: BuildingId) -> Bool {
  has_street(places, address)
    and not places.listings.any(it => it.building == id and address.has_name(it.keys.street))
}

// Whether the address picks out no house, and so could mean any on its streets. A stray name
// picks out none.
pub fn is_street_only(places: Gazetteer, address: Address) -> Bool {
  not has_numbered_street(places, address)
    and not places.listings.any(it => gives_house_name(address, it.keys))
}

// Whether the address gives these keys, by number, by name, or by a street that stands alone.
pub fn gives_keys(address: Address, keys: Keys, street_only: Bool) -> Bool {
  gives_number(address, keys)
    or gives_house_name(address, keys)
    or (street_only and address.has_name(keys.street))
}

// Returns the listings that match the address at some time in the span. A stray name adds every
// house that has it.
pub fn matches(places: Gazetteer, address: Address, span: Span) -> List<Listing> {
  street_only = is_street_only(places, address)
  strays = stray_names(places, address)
  places.listings.filter(
    it => it.years.overlaps(span)
      and (gives_keys(address, it.keys, street_only) or strays.has(it.keys.house))
  )
}

pub spec fn could_mean(places: Gazetteer, address: Address, span: Span, id: BuildingId) -> Bool {
  any listing in places.listings {
    listing.building == id
      and listing.years.overlaps(span)
      and (gives_keys(address, listing.keys, is_street_only(places, address))
        or is_stray(places, address, listing.keys.house))
  }
}

// Returns each building that the address could have meant, once.
pub fn candidates(places: Gazetteer, address: Address, span: Span) -> List<BuildingId> {
  claim every id: BuildingId { result.has(id) == could_mean(places, address, span, id) }
  claim result.all_distinct(id => id)

  matching = matches(places, address, span)
  var found = List<BuildingId>()
  for at, listing in matching {
    invariant every done in 0..at { found.has(matching[done].building) }

    if not found.has(listing.building) { found.push(listing.building) }
  }

  found
}

// Returns the listings in which another building has one of this building's addresses.
pub fn namesakes(places: Gazetteer, id: BuildingId) -> List<Listing> {
  own = places.listings.filter(it => it.building == id and not it.number.is_empty())
  places.listings.filter(
    other => other.building != id
      and own.any(it => it.keys.number == other.keys.number and it.keys.street == other.keys.street)
  )
}
