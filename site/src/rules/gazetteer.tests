import ./hamlet { bakery, cinema, forge, villa }

fn addresses(town: Town, id: BuildingId) -> List<Text> {
  listings_of(town, id).map(it => "{it.number} {it.street}, {it.years.words()}")
}

test "a building's addresses follow its street's names and its own numbers" {
  expect addresses(hamlet.town(), bakery)
    == ["2 Corn Street, 1850–1872", "2 High Street, 1872–1903", "3 High Street, from 1903"]
}

test "a building has no address outside its life" {
  expect addresses(hamlet.town(), forge) == ["4 Corn Street, 1820–1872", "4 High Street, 1872–1924"]
  expect addresses(hamlet.town(), cinema) == ["4 High Street, from 1926"]
  expect addresses(hamlet.town(), villa)
    == ["1 Gallows Lane, 1880–1926", "1 Station Road, from 1926"]
}

test "a loosely dated renumbering makes the addresses overlap" {
  var town = hamlet.town()
  town.renumberings[hamlet.odds_and_evens] = hamlet.renumbered_in("the 1900s")
  expect addresses(town, bakery)[1..] == ["2 High Street, 1872–1909", "3 High Street, from 1900"]
}

test "an empty town has no listings" { expect Gazetteer(Town {}).listings.is_empty() }
