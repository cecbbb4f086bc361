// Decides which buildings a source is listed under, and how surely.
import ./address { Address }
import ./gazetteer { Gazetteer }
import ./lookup
import ./source { Decision, Details, Source }
import ./town { BuildingId, Town }
import ./truth
import ./years { Span }

pub table Status | label: Str {
  certain        | "Certain"
  decided        | "Decided"
  possible       | "Possible"
  unplaced       | "Unplaced"
}

// Why a decision needs another look, after the records or its source have changed under it.
pub type Doubt =
  | set_aside        // Its building wasn't yet built, or has left the archive, so it doesn't count.
  | stopped_leading  // It still counts, but the address has stopped leading to its building.
  | leads_elsewhere  // It overruled the address, which has since come to lead to another building.

pub data Placement { status: Status, buildings: List<BuildingId>, doubt: Doubt? = none }

// Whether the building could have been built by the end of the span.
pub fn could_be_built(town: Town, id: BuildingId, span: Span) -> Bool {
  town.buildings.get(id) is some(building) and building.built.span.first <= span.last
}

// Whether someone has chosen a building, which is recorded and could have been built by then.
pub spec fn has_standing_decision(town: Town, source: Source) -> Bool {
  source.decision is some(chosen)
    and town.buildings.get(chosen.building) is some(building)
    and building.built.span.first <= source.details.date.span.last
}

// Whether the source's address could mean this building at its date, whatever has been decided.
pub spec fn leads_to(places: Gazetteer, source: Source, id: BuildingId) -> Bool {
  lookup.could_mean(places, source.reading(places), source.details.date.span, id)
}

pub fn place(places: Gazetteer, source: Source) -> Placement {
  spec dated = source.details.date.span
  spec stands = has_standing_decision(places.town, source)

  // Nothing is attached to a building that wasn't yet built, even by a decision.
  claim every id in result.buildings {
    places.town.buildings.get(id) is some(building) and building.built.span.first <= dated.last
  }

  // Until someone decides, a source is under every building that it could mean, and no other.
  // It goes back under them all if the decision is set aside.
  claim if not stands {
    result.status != :decided and every id: BuildingId {
      result.buildings.has(id) == lookup.could_mean(places, source.reading(places), dated, id)
    }
  }

  // It then has Find's answer for the same address and date. So `place_by_address` has the whole
  // rule for when a source is certain.
  claim if not stands {
    answer = place_by_address(places, source.reading(places), dated)
    result.status == answer.status and result.buildings == answer.buildings
  }

  // It's under no building twice, and it's called unplaced just if it's under none.
  claim result.buildings.all_distinct(id => id)
  claim (result.status == :unplaced) == result.buildings.is_empty()

  // A decision holds for as long as its building could have been there.
  claim if stands and source.decision is some(chosen) {
    result.status == :decided and result.buildings == [chosen.building]
  }

  // It's in doubt if it has stopped counting, or if it rested on the address and that no longer
  // leads there.
  claim (result.doubt == :set_aside) == (source.decision is not none and not stands)
  claim (result.doubt == :stopped_leading)
    == (stands
      and source.decision is some(chosen)
      and chosen.fitted
      and not lookup.could_mean(places, source.reading(places), dated, chosen.building))

  // One that didn't rest on the address is in doubt just while that doesn't lead to its building,
  // and leads to one that it's known not to have led to before.
  claim (result.doubt == :leads_elsewhere)
    == (stands
      and source.decision is some(chosen)
      and not chosen.fitted
      and not leads_to(places, source, chosen.building)
      and chosen.led_to is some(before)
      and any id: BuildingId { leads_to(places, source, id) and not before.has(id) })

  found = place_by_address(places, source.reading(places), source.details.date.span)
  decision = source.decision else return found
  if not could_be_built(places.town, decision.building, source.details.date.span) {
    return Placement { ..found, doubt: :set_aside }
  }

  doubt = doubt_about(decision, found.buildings)
  Placement { status: :decided, buildings: [decision.building], doubt }
}

// `meant` has the buildings that the address leads to now.
fn doubt_about(decision: Decision, meant: [BuildingId]) -> Doubt? {
  if meant.has(decision.building) { return none }
  if decision.fitted { return :stopped_leading }
  overruled = try decision.led_to
  if meant.all(id => overruled.has(id)) { none } else { :leads_elsewhere }
}

// Returns the decision to record when someone chooses a building for a source.
pub fn choose(places: Gazetteer, source: Source, building: BuildingId, reason: Str) -> Decision {
  claim result.building == building and result.reason == reason
  claim result.fitted
    == lookup.could_mean(places, source.reading(places), source.details.date.span, building)
  claim result.led_to is some(ids)
    and every id: BuildingId { ids.has(id) == leads_to(places, source, id) }

  meant = lookup.candidates(places, source.reading(places), source.details.date.span)
  Decision { building, reason, fitted: meant.has(building), led_to: meant }
}

// Whether the address numbers a recorded street, or gives a house by its name.
pub spec fn picks_out_a_house(places: Gazetteer, address: Address) -> Bool {
  (any part in address.parts {
    places.streets.has(part.name) and not part.numbers.is_empty()
  }) or any listing in places.listings { lookup.gives_house_name(address, listing.keys) }
}

// Whether each number belongs to a name that some street or house has had.
pub spec fn is_recognised(places: Gazetteer, address: Address) -> Bool {
  every part in address.parts {
    part.numbers.is_empty() or places.streets.has(part.name) or places.houses.has(part.name)
  }
}

// Whether the building has had an address in one of the recorded streets that are given, if any
// are.
pub spec fn is_in_a_street_given(places: Gazetteer, address: Address, id: BuildingId) -> Bool {
  (every part in address.parts { not places.streets.has(part.name) })
    or any listing in places.listings {
      listing.building == id and any part in address.parts { part.name == listing.keys.street }
    }
}

// Whether every recorded house's name that's given is this building's, and isn't stray.
pub spec fn names_no_house_but(places: Gazetteer, address: Address, id: BuildingId) -> Bool {
  every part in address.parts {
    if places.houses.has(part.name) {
      (any listing in places.listings {
        listing.building == id and listing.keys.house == part.name
      }) and not truth.gives_stray_name(places, address.parts, part.name)
    }
  }
}

// Whether it has no question mark, and only recorded names have a word for nearby before a number.
pub spec fn is_sure_of_itself(places: Gazetteer, address: Address) -> Bool {
  not address.has_question_mark
    and every name in address.hedges { places.streets.has(name) or places.houses.has(name) }
}

// This is Find's answer, and a source's if no decision counts.
pub fn place_by_address(places: Gazetteer, address: Address, span: Span) -> Placement {
  claim every id: BuildingId {
    result.buildings.has(id) == lookup.could_mean(places, address, span, id)
  }

  claim result.buildings.all_distinct(id => id)
  claim result.status != :decided and result.doubt is none
  claim (result.status == :unplaced) == result.buildings.is_empty()

  // It's certain whenever it can be, so that nobody is asked to decide what the records settle.
  claim (result.status == :certain)
    == (result.buildings is [only]
      and places.town.buildings.get(only) is some(building)
      and building.built.span.last < span.first
      and (if building.demolished is some(end) { span.last < end.span.first })
      and picks_out_a_house(places, address)
      and is_recognised(places, address)
      and is_in_a_street_given(places, address, only)
      and names_no_house_but(places, address, only)
      and is_sure_of_itself(places, address))

  buildings = lookup.candidates(places, address, span)
  is_certain = buildings is [only]
    and places.town.buildings.get(only) is some(building)
    and building.stood_throughout(span)
    and not lookup.is_street_only(places, address)
    and not lookup.has_unrecognised_part(places, address)
    and not lookup.gives_only_other_streets(places, address, only)
    and not lookup.names_another_house(places, address, only)
    and lookup.stray_names(places, address).is_empty()
    and not address.has_question_mark
    and not lookup.is_hedged(places, address)

  if is_certain { return Placement { status: :certain, buildings } }
  Placement { status: if buildings.is_empty() { :unplaced } else { :possible }, buildings }
}

pub fn Placement.is_settled(self) -> Bool { @status is :certain | :decided }

pub fn Placement.sure(self) -> List<BuildingId> {
  if @is_settled() { @buildings } else { [] }
}

pub fn Placement.maybe(self) -> List<BuildingId> {
  if @is_settled() { [] } else { @buildings }
}

pub fn Placement.needs_decision(self) -> Bool {
  claim result == (@status is :possible | :unplaced or @doubt is not none)

  not @is_settled() or @doubt is not none
}

// Choosing a building takes a source out of To decide. Then the records may be corrected, and its
// reading or date `revised`. It returns if the choice is set aside. Otherwise it returns just while
// the address doesn't lead to the choice, and either did then or leads somewhere that it didn't.
pub proof fn a_choice_is_watched(
  then: Gazetteer,
  now: Gazetteer,
  source: Source,
  made: Decision,
  revised: Details,
) {
  spec decided = Source { ..source, decision: made }
  spec later = Source { ..decided, details: revised }

  require could_be_built(then.town, made.building, source.details.date.span)
  require made == choose(then, source, made.building, made.reason)

  claim if place(then, decided) returns placed {
    placed.buildings == [made.building] and not placed.needs_decision()
  }

  claim if place(now, later) returns placed {
    placed.needs_decision()
      == (not could_be_built(now.town, made.building, revised.date.span)
        or (not leads_to(now, later, made.building)
          and (leads_to(then, source, made.building)
            or any id: BuildingId { leads_to(now, later, id) and not leads_to(then, source, id) })))
  }
}
