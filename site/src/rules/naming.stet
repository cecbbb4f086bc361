// What streets and buildings are called on the page.
import ./dating { Dating }
import ./gazetteer { Gazetteer, Listing }
import ./town { BuildingId, Street }
import ./years { Year, latest }

// A street has two names in the year that it's renamed, or for longer if that's loosely dated.
pub fn street_in(street: Street, year: Year) -> Text {
  names = street.names()
  names.filter(name => name.tenure(names).has(year)).map(name => name.text).join(" / ")
}

pub fn street_today(street: Street) -> Text { street_in(street, latest) }

pub fn address(listing: Listing) -> Text { "{listing.number} {listing.street}".trim() }

// A building's addresses, from the earliest to the latest.
pub fn history(places: Gazetteer, id: BuildingId) -> List<Listing> {
  places.listings.filter(it => it.building == id).sorted_by(it => (it.years.last, it.years.first))
}

pub fn number_in(places: Gazetteer, id: BuildingId, year: Year) -> Text {
  joined_once(history(places, id).filter(it => it.years.has(year)).map(it => it.number), "/")
}

// Today's address, or the last that it had if it has gone.
pub fn last_address(places: Gazetteer, id: BuildingId) -> Text {
  listings = history(places, id)
  end = listings.last()?.years.last
  joined_once(listings.filter(it => it.years.last == end).map(it => address(it)), " or ")
}

pub fn title(places: Gazetteer, id: BuildingId) -> Text {
  building = places.town.buildings.get(id) else return "a building that has been removed"
  if not building.name.is_empty() { return building.name }
  last = last_address(places, id)
  if building.demolished is none { last } else { "The old {last}" }
}

// Says which building a title means, since an address alone is just what can't be trusted here.
pub fn subtitle(places: Gazetteer, id: BuildingId) -> Text {
  building = places.town.buildings.get(id) else return ""
  last = last_address(places, id)
  if building.demolished is some(end) { return "Last known as {last} · gone {in_passing(end)}" }
  today = if building.name.is_empty() { "Today’s address" } else { "Now {last}" }
  "{today} · built {in_passing(building.built)}"
}

// A date as it reads after a verb: "built 1850", but "built in the 1850s".
fn in_passing(date: Dating) -> Text {
  if date.written.starts_with("the ") { "in {date.written}" } else { date.written }
}

fn joined_once(texts: [Text], separator: Str) -> Text {
  var kept = List<Text>()
  for text in texts {
    if not text.is_empty() and not kept.has(text) { kept.push(text) }
  }

  kept.join(separator)
}

// Names a few buildings, or counts them if there are many.
pub fn titles(places: Gazetteer, ids: [BuildingId]) -> Text {
  if ids.is_empty() { return "no building" }
  if ids.size > 3 { return "any of {ids.size} buildings" }
  ids.map(id => mention(places, id)).join(" or ")
}

// A title for use in a sentence, where a bare address could be taken for an old one.
pub fn mention(places: Gazetteer, id: BuildingId) -> Text {
  building = places.town.buildings.get(id) else return title(places, id)
  if not building.name.is_empty() { return building.name }
  "{if building.demolished is none { "today’s" } else { "the old" }} {last_address(places, id)}"
}
