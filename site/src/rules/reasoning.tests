import ./hamlet { bakery, bell }
import ./town { RenumberingId, Town }

// The bakery was 2 until 1903, and then 3. In 1950 it becomes 2 again.
fn fitting_years(written: Str, id: BuildingId) -> List<Text> {
  var town = hamlet.town()
  town.renumberings[RenumberingId(99)] = hamlet.renumbered_in("1950")
  town.renumberings[RenumberingId(99)].numbers[bakery] = "2"
  places = Gazetteer(town)
  asked = hamlet.date("1880-1960").span
  years_meaning(places, address.parse(written, places.streets), asked, id).map(run => run.words())
}

test "a number that came back fits on both sides of the gap, and not in it" {
  expect fitting_years("2 High St", bakery) == ["1880–1903", "1950–1960"]
}

test "addresses that follow one another fit as one run of years" {
  expect fitting_years("2 & 3 High St", bakery) == ["1880–1960"]
  expect fitting_years("2 High St", bell) == []
}

test "an address that may have come and gone within another's years doesn't cut them short" {
  var town = hamlet.town()
  town.renumberings[RenumberingId(99)] = hamlet.renumbered_in("1880-1990")
  town.renumberings[RenumberingId(98)] = hamlet.renumbered_in("1950")
  town.renumberings[RenumberingId(98)].numbers[bakery] = "9"
  places = Gazetteer(town)
  reading = address.parse("3 High St", places.streets)
  asked = hamlet.date("1900-1960").span
  expect years_meaning(places, reading, asked, bakery) == [asked]
}

fn said_of(town: Town, written: Str, when: Str) -> Text {
  places = Gazetteer(town)
  verdict(places, address.parse(written, places.streets), hamlet.date(when).span)
}

test "each house's name that leaves the answer open is explained, once" {
  expect said_of(hamlet.town(), "Villa, Cinema, Villa, Forge, 4 High St", "1875")
    == "One building fits. The address names Villa, but not its street. "
      + "The address names Cinema, which is a different building."
}

test "a house that a hand-edited file pulls down before it's built isn't called unknown" {
  var town = hamlet.town()
  town.buildings[bell].demolished = hamlet.date("1700")
  expect said_of(town, "The Bell", "1900")
    == "A house has that name, but its dates leave it no address."
}
