// Explains why an address leads where it does.
import text_search
import ./address { Address }
import ./gazetteer { Gazetteer, Listing }
import ./lookup
import ./naming
import ./placement
import ./town { BuildingId }
import ./years { Span }

pub fn verdict(places: Gazetteer, address: Address, span: Span) -> Text {
  found = placement.place_by_address(places, address, span)
  if found.status == :certain { return "Only one building had this address at that date." }
  if found.status == :unplaced { return why_unplaced(places, address) }

  var reasons: List<Text> = [why_possible(places, address, span, found.buildings)]
  for name in Set.of(address.parts.map(part => part.name)) {
    if about_house_name(places, address, name, found.buildings) is some(reason) {
      reasons.push(reason)
    }
  }

  if address.has_question_mark { reasons.push("The address has a question mark.") }
  if lookup.is_hedged(places, address) {
    reasons.push(
      "A word such as “opposite” or “near” comes before a number, so it may mean a neighbour."
    )
  }

  if lookup.has_unrecognised_part(places, address) {
    reasons.push("Part of the address wasn’t recognised.")
  }

  reasons.join(" ")
}

fn why_possible(places: Gazetteer, address: Address, span: Span, buildings: [BuildingId]) -> Text {
  if lookup.is_street_only(places, address) and lookup.stray_names(places, address).is_empty() {
    return "Only the street is known, so it could be any building that stood there."
  }

  match buildings {
    [only] if lookup.gives_only_other_streets(places, address, only) =>
      "One building has that name, but not in the street that’s given."
    [only] if places.town.buildings[only].stood_throughout(span) => "One building fits."
    [_] => "One building fits, but it may not have been standing at that date."
    else => "{buildings.size} buildings could have had this address at that date."
  }
}

// Says why one of the address's names leaves the answer open, if it's a house's and it does.
fn about_house_name(
  places: Gazetteer,
  address: Address,
  name: Str,
  buildings: [BuildingId],
) -> Text? {
  listing = try places.listings.first_where(it => it.keys.house == name)
  house = naming.title(places, listing.building)
  if lookup.is_stray(places, address, name) {
    return "The address names {house}, but not its street."
  }

  [only] = buildings else return none
  if lookup.is_called(places, only, name) { return none }
  "The address names {house}, which is a different building."
}

fn why_unplaced(places: Gazetteer, address: Address) -> Text {
  if not holders(places, address).is_empty() { return "No building had this address at that date." }
  if places.listings.any(it => address.has_name(it.keys.street)) {
    return "The street is in the records, but never had that number under that name."
  }

  if address.parts.any(part => places.houses.has(part.name)) {
    return "A house has that name, but its dates leave it no address."
  }

  if address.parts.any(part => places.streets.has(part.name)) {
    return "The street is in the records, but has no buildings under that name."
  }

  "No street or house in the records goes by that name."
}

// Returns the listings that match the address at any time, earliest first.
pub fn holders(places: Gazetteer, address: Address) -> List<Listing> {
  lookup.matches(places, address, years.all_time).sorted_by(it => (it.years.first, it.years.last))
}

// Returns the buildings that had the address, but only outside the span.
pub fn at_other_times(places: Gazetteer, address: Address, span: Span) -> List<BuildingId> {
  then = lookup.candidates(places, address, span)
  lookup.candidates(places, address, years.all_time).filter(id => not then.has(id))
}

// Returns the parts of the span in which the address could have meant this building.
pub fn years_meaning(
  places: Gazetteer,
  address: Address,
  span: Span,
  id: BuildingId,
) -> List<Span> {
  var runs = List<Span>()
  for listing in holders(places, address) {
    if listing.building != id { continue }
    part = listing.years.shared_with(span) else continue
    if runs.last() is some(run) and run.overlaps(part) {
      runs[runs.size - 1] = Span { first: run.first, last: max(run.last, part.last) }
    } else {
      runs.push(part)
    }
  }

  runs
}

// Returns the addresses and house names in the records that contain what's been typed.
pub fn suggestions(places: Gazetteer, typed: Str) -> List<Text> {
  if typed.is_blank() { return [] }
  known =
    places.listings.map(it => naming.address(it)) + places.town.buildings.map((_, it) => it.name)
  var found = List<Text>()
  for text in known {
    if text_search.contains(text, typed.trim()) and not found.has(text) { found.push(text) }
  }

  found.sorted_by(text => text.size)
}
