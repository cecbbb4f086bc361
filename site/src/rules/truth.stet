// The harm that the index must never do is to lose a source from the building that it's really
// about, or to file it under somebody else's. This states those without saying how it's looked up.
import ./address { Part, key_of }
import ./gazetteer { Gazetteer, Keys, Listing }
import ./lookup
import ./placement
import ./source { Decision, Details, Source }
import ./succession { could_be_in_use, was_in_use }
import ./town { BuildingId, Town }
import ./years { Year }

// What really happened, which the records give only loosely. The source was made in `year`, about
// `building`. The street's names and the building's numbers were given in `named_in` and
// `numbered_in`, and the source used the ones at the positions `name` and `number`.
pub data Truth {
  building: BuildingId,
  year: Year,
  named_in: List<Year>,
  numbered_in: List<Year>,
  name: Int,
  number: Int,
}

// These say again how an address gives a building, so that a slip in the lookup can't hide.
pub spec fn has_name(parts: [Part], name: Str) -> Bool {
  any part in parts { part.name == name }
}

pub spec fn gives_number(parts: [Part], keys: Keys) -> Bool {
  any part in parts { part.name == keys.street and part.numbers.has(keys.number) }
}

pub spec fn gives_name(parts: [Part], keys: Keys) -> Bool {
  parts.last()?.name == keys.house or (has_name(parts, keys.house) and has_name(parts, keys.street))
}

// The name isn't last, and no house that has it has ever had an address in a street that's given.
pub spec fn gives_stray_name(places: Gazetteer, parts: [Part], name: Str) -> Bool {
  has_name(parts, name)
    and parts.last()?.name != name
    and every it in places.listings { it.keys.house != name or not has_name(parts, it.keys.street) }
}

pub spec fn is_vague(places: Gazetteer, parts: [Part]) -> Bool {
  (every part in parts { part.numbers.is_empty() or not places.streets.has(part.name) })
    and every listing in places.listings { not gives_name(parts, listing.keys) }
}

// A source may give the true building by its number, by its name, or by its street alone.
pub proof fn the_true_building_is_listed(places: Gazetteer, source: Source, truth: Truth) {
  require places.town.buildings.has(truth.building)

  spec building = places.town.buildings[truth.building]

  require places.town.streets.has(building.street)

  spec names = places.town.streets[building.street].names()
  spec numbers = places.town.numbers_of(truth.building, building)
  spec parts = source.reading(places).parts

  require not placement.has_standing_decision(places.town, source)
  require source.details.date.span.has(truth.year)
  require building.built.span.first <= truth.year
  require if building.demolished is some(end) { truth.year <= end.span.last }
  require was_in_use(names, truth.named_in, truth.name, truth.year)
  require was_in_use(numbers, truth.numbered_in, truth.number, truth.year)

  spec keys = Keys {
    house: key_of(building.name),
    number: key_of(numbers[truth.number].text),
    street: key_of(names[truth.name].text),
  }

  require gives_number(parts, keys)
    or gives_name(parts, keys)
    or gives_stray_name(places, parts, keys.house)
    or (has_name(parts, keys.street) and is_vague(places, parts))

  // This only rules out running out of memory.
  require gazetteer.keys_of(
    building.name,
    numbers[truth.number].text,
    names[truth.name].text,
  ) returns _

  claim placement.place(places, source).buildings.has(truth.building)

  // So a certain source is never under somebody else's house.
  claim if placement.place(places, source).status == :certain {
    placement.place(places, source).buildings == [truth.building]
  }

  // The true year is in the tenures of both the name and the number.
  succession.tenure_covers_the_truth(names, truth.named_in, truth.name, truth.year)
  succession.tenure_covers_the_truth(numbers, truth.numbered_in, truth.number, truth.year)

  // So the gazetteer has a listing for the two together, which the lookup finds.
  (name, number) = (names[truth.name], numbers[truth.number])
  found = gazetteer.years_with(building, name.tenure(names), number.tenure(numbers))
  if found is some(span) {
    prove places.listings.has(gazetteer.listing_for(truth.building, building, name, number, span))
  }

  prove lookup.could_mean(places, source.reading(places), source.details.date.span, truth.building)
}

// A source that names a recorded house is never certain under a building of another name, or none.
pub proof fn no_name_is_overruled(places: Gazetteer, source: Source, named: BuildingId) {
  require places.town.buildings.has(named)

  spec name = key_of(places.town.buildings[named].name)
  spec placed = placement.place(places, source)

  require has_name(source.reading(places).parts, name)

  // This only rules out running out of memory.
  require every it in places.listings {
    gazetteer.keys_of(places.town.buildings[it.building].name, it.number, it.street) returns _
  }

  claim if placed.status == :certain {
    every id in placed.buildings { key_of(places.town.buildings[id].name) == name }
  }

  // The name is a recorded one.
  prove places.houses.has(name)

  // So a certain building has a listing under it.
  if placed.status == :certain { prove lookup.is_called(places, placed.buildings[0], name) }
}

// The index is never surer than the words that it looks up.
pub proof fn no_question_is_dropped(places: Gazetteer, source: Source) {
  require if source.details.read_as.is_blank() {
    source.address.has('?')
      or source.borrowed().repeated.has('?')
      or source.borrowed().heading.has('?')
  } else {
    source.details.read_as.has('?')
  }

  claim if placement.place(places, source) returns placed { placed.status != :certain }
}

pub data Door { number: Text, street: Text }

// Whether the loose dates could have fallen so that a building stood in `year`, with this number,
// in a street of this name. It reads the librarian's records, and not the gazetteer.
pub spec fn could_have_had(town: Town, id: BuildingId, door: Door, year: Year) -> Bool {
  opaque

  building = town.buildings.get(id) else return false
  street = town.streets.get(building.street) else return false
  names = street.names()
  numbers = town.numbers_of(id, building)
  building.could_stand_in(year)
    and (any at, name in names {
      name.text == door.street and could_be_in_use(names, at, year)
    })
    and any at, number in numbers {
      number.text == door.number and could_be_in_use(numbers, at, year)
    }
}

// Each year of each listing could be true.
pub proof fn no_address_is_invented(places: Gazetteer, listing: Listing, year: Year) {
  require places.listings.has(listing) and listing.years.has(year)

  spec door = Door { number: listing.number, street: listing.street }

  claim could_have_had(places.town, listing.building, door, year)

  // The listing has one of the street's names and one of the building's numbers, in their tenures.
  prove gazetteer.is_recorded(listing, places.town)

  building = places.town.buildings[listing.building]
  names = places.town.streets[building.street].names()
  numbers = places.town.numbers_of(listing.building, building)

  // Any year of a name's tenure could be true.
  prove every at, name in names {
    if name.tenure(names).has(year) { could_be_in_use(names, at, year) }
  } by {
    succession.tenure_is_no_wider(names, at, year)
  }

  // So could any year of a number's.
  prove every at, number in numbers {
    if number.tenure(numbers).has(year) { could_be_in_use(numbers, at, year) }
  } by {
    // It's the same lemma as for a name.
    succession.tenure_is_no_wider(numbers, at, year)
  }
}

// Unless someone decided so, a source is only under a building that it could really be about, and
// never by a number that was written for another name. It gives the building's street and number
// together, or its name. A stray name will do, and so will a bare street if the address picks out
// no house, but then the source is never certain.
pub proof fn no_number_is_borrowed(places: Gazetteer, source: Source, id: BuildingId) {
  spec parts = source.reading(places).parts
  spec placed = placement.place(places, source)
  spec dated = source.details.date.span

  require placed.status != :decided and placed.buildings.has(id)

  // This only rules out running out of memory.
  require every it in places.listings {
    gazetteer.keys_of(places.town.buildings[it.building].name, it.number, it.street) returns _
  }

  claim any door: Door, keys: Keys, year: Year {
    dated.has(year)
      and could_have_had(places.town, id, door, year)
      and keys == gazetteer.keys_of(places.town.buildings[id].name, door.number, door.street)
      and (gives_number(parts, keys)
        or gives_name(parts, keys)
        or (gives_stray_name(places, parts, keys.house) and placed.status == :possible)
        or (has_name(parts, keys.street)
          and is_vague(places, parts)
          and placed.status == :possible))
  }

  // Take a listing that matches, in the first year that it shares with the source.
  matching = lookup.matches(places, source.reading(places), dated)
  if matching.first_where(it => it.building == id) is some(listing) {
    door = Door { number: listing.number, street: listing.street }
    year = max(listing.years.first, dated.first)
    no_address_is_invented(places, listing, year)

    // If it matches by a stray name, that keeps the source from being certain.
    if lookup.is_stray(places, source.reading(places), listing.keys.house) {
      prove gives_stray_name(places, parts, listing.keys.house)
      prove placed.status == :possible
    } else {
      prove lookup.gives_keys(
        source.reading(places),
        listing.keys,
        lookup.is_street_only(places, source.reading(places)),
      )
      prove gives_number(parts, listing.keys)
        or gives_name(parts, listing.keys)
        or (has_name(parts, listing.keys.street)
          and is_vague(places, parts)
          and placed.status == :possible)
    }

    // Its door, its keys and that year are the ones that the claim asks for.
    prove gazetteer.keys_of(places.town.buildings[id].name, door.number, door.street) returns _
    prove dated.has(year)
      and could_have_had(places.town, id, door, year)
      and listing.keys
        == gazetteer.keys_of(places.town.buildings[id].name, door.number, door.street)
  }
}

// If the records would now be certain of some other house, then either someone is asked, or that
// house was on offer when they chose, and they turned it down.
pub proof fn no_house_is_overruled_unseen(
  then: Gazetteer,
  now: Gazetteer,
  source: Source,
  made: Decision,
  revised: Details,
) {
  require source.decision is none
  require made == placement.choose(then, source, made.building, made.reason)

  claim if placement.place(then, source) returns offered
      and placement.place(now, Source { ..source, details: revised }) returns unaided
      and placement.place(now, Source { ..source, details: revised, decision: made }) returns placed
      and unaided.status == :certain {
    placed.needs_decision()
      or placed.buildings == unaided.buildings
      or offered.buildings.has(unaided.buildings[0])
  }
}
