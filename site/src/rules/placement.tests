import ./hamlet { bakery, bell, cinema, photo, villa }
import ./source { Decision }

fn placed(source: Source) -> Placement { place(Gazetteer(hamlet.town()), source) }

fn decided(take source: Source, building: BuildingId, fitted: Bool) -> Source {
  Source { ..source, decision: Decision { building, reason: "", fitted } }
}

test "one building that stood throughout is certain" {
  expect placed(photo("3 High St", "1890s")) == Placement { status: :certain, buildings: [bell] }
}

test "a source that straddles a renumbering is possible under both, until it's decided" {
  source = photo("3 High St", "1900s")
  expect placed(source) == Placement { status: :possible, buildings: [bakery, bell] }
  expect placed(decided(source, bell, true)) == Placement { status: :decided, buildings: [bell] }
}

test "a building that may not have been built yet is only possible" {
  expect placed(photo("1 Gallows Lane", "1879")) == Placement { status: :unplaced, buildings: [] }
  expect placed(photo("1 Gallows Lane", each("1880", "1889")))
    == Placement { status: :possible, buildings: [villa] }
  expect placed(photo("1 Gallows Lane", "1890")).status == :certain
}

test "a building that may have gone is only possible" {
  expect placed(photo("The Forge", "1923")).status == :certain
  expect placed(photo("The Forge", "1923-24")).status == :possible
}

test "a street alone is never certain, even if only one building is recorded there" {
  expect placed(photo("Gallows Lane", "1900"))
    == Placement { status: :possible, buildings: [villa] }
}

test "the librarian's reading is looked up in place of a garbled address" {
  var source = photo("3 Hihg St", "1890")
  expect placed(source).status == :unplaced
  source.details.read_as = "3 High Street"
  expect placed(source).buildings == [bell]
}

test "a decision for a building that wasn't yet built, or isn't recorded, is set aside" {
  source = decided(photo("3 High St", "1900s"), each(cinema, BuildingId(99)), false)
  expect placed(source)
    == Placement { status: :possible, buildings: [bakery, bell], doubt: :set_aside }
}

test "a decision from an older page is doubted only if the address used to support it" {
  source = photo("3 High St", "1890")
  expect placed(decided(source, bakery, true)).doubt == :stopped_leading
  expect placed(decided(source, bakery, true)).needs_decision()
  expect not placed(decided(source, bakery, false)).needs_decision()
}

test "a choice that overruled the address is doubted only by a building that's new to it" {
  var source = photo("3 High St", "1900s")
  source.decision = choose(Gazetteer(hamlet.town()), source, villa, "")
  for reading in ["", "2 High St", "Hihg St", "3 High St & 1 Gallows Lane", "4 High St, Villa"] {
    source.details.read_as = reading
    expect (reading, placed(source).doubt) == (reading, none)
  }

  source.details.read_as = each("4 High St", "3 & 4 High St", "High St")
  expect placed(source)
    == Placement { status: :decided, buildings: [villa], doubt: :leads_elsewhere }
}

test "a word for nearby counts before any number, even one that's otherwise ignored" {
  written = each(
    "Opp.3 High St",
    "Near—3 High St",
    "Opposite… 3 High St",
    "3？ High St",
    "Opposite Flat 2, The Bell",
    "3 High St, near Mill Lane 4",
  )
  expect placed(photo(written, "1890")) == Placement { status: :possible, buildings: [bell] }
  expect placed(photo("3 High St, near the A10", "1890")).status == :certain
}

test "a word for nearby doesn't count as part of a recorded name" {
  var town = hamlet.town()
  town.streets[hamlet.high_street].first_name = "Near Street"
  town.buildings[bell].name = "The Next Bell"
  places = Gazetteer(town)
  for written in ["Near St 3", "3 Near St, Flat 2", "Next Bell, 3 Near St", "Next Bell Flat 2"] {
    expect (written, place(places, photo(written, "1860")).status) == (written, :certain)
    expect place(places, photo("Near, {written}", "1860"))
      == Placement { status: :possible, buildings: [bell] }
  }
}

test "it's the librarian's reading that has to be sure" {
  var source = photo("3 High St", "1890")
  source.details.read_as = each("3? High St", "Beside 3 High St")
  expect placed(source) == Placement { status: :possible, buildings: [bell] }
}
