import ./hamlet { bakery, bell, cinema, date, forge, hotel, villa }
import ./town { Renumbering, RenumberingId, Street, StreetId, Town }

fn meant(written: Str, when: Str) -> List<BuildingId> {
  places = Gazetteer(hamlet.town())
  candidates(places, address.parse(written, places.streets), date(when).span)
}

test "one address means different buildings on each side of a renumbering" {
  expect meant("3 High Street", "1902") == [bell]
  expect meant("3 High Street", "1904") == [bakery]
}

test "a date that straddles a renumbering means both" {
  expect meant("3 High St.", each("1903", "the 1900s", "c. 1900", "undated")) == [bakery, bell]
}

test "a street's name can pass to another street" {
  expect meant("1 Station Road", "1910") == [hotel]
  expect meant("1 Station Road", "1930") == [villa]
  expect meant("1 Station Road", "the 1920s") == [hotel, villa]
  expect meant("1 Old Station Road", "1930") == [hotel]
  expect meant("1 Gallows Lane", "1930") == []
}

test "the name and the number have to have been in use together" {
  expect meant("5 Corn Street", "undated") == []
}

test "a building isn't meant before it's built, or after it's gone" {
  expect meant("4 High Street", "1924") == [forge]
  expect meant("4 High Street", "1925") == []
  expect meant("4 High Street", "1926") == [cinema]
  expect meant("The Cinema", "1925") == []
}

test "a house is found by its name, even on another street" {
  expect meant(each("The Bell", "Mr Pike, The Bell, High St"), "1900") == [bell]
  expect meant("The Bell, Pig Lane", "1900") == [bell]
}

test "a name isn't stray beside a street that its house was in at any time" {
  expect meant("The Villa, Station Road", "1900") == []
  expect meant("The Villa, Station Road", "1930") == [villa]

  // The street had stopped being Corn Street before the cinema was built.
  expect meant("Cinema, Corn Street", "1930") == [cinema]
}

test "a street alone means whatever stood on it, and each building only once" {
  expect meant("High Street", "1900-1910") == [bakery, bell, forge]
  expect meant("", "undated") == []
}

type Decade = Int where 0 <= it <= 5
type Door = Int where 1 <= it <= 3
data Guess { truth: Decade, too_early: Decade, too_late: Decade, door: Door }

// The model picks the year in which each change really came, and replays them in order.
test "the real history is always among the candidates" (guesses: List<Guess>, asked: Decade) {
  var town = Town {}, true_door = 1
  town.streets[StreetId(1)] = Street { first_name: "Mill Lane" }
  town.buildings[bakery] = hamlet.house(StreetId(1), "1", "1800", "")
  for at, guess in guesses {
    year = 1900 + guess.truth
    town.renumberings[RenumberingId(at)] = Renumbering {
      street: StreetId(1),
      date: date("{year - guess.too_early} to {year + guess.too_late}"),
      numbers: Map.of_pairs<BuildingId, Text>([(bakery, "{guess.door}")]),
    }
  }

  for guess in guesses.sorted_by(it => it.truth) {
    if guess.truth <= asked { true_door = guess.door }
  }

  places = Gazetteer(town)
  written = address.parse("{true_door} Mill Lane", places.streets)
  expect candidates(places, written, years.only(1900 + asked)) == [bakery]
}

type Offset = Int where 0 <= it <= 3
data Loose { from: Offset, to: Offset, door: Door }
type FewChanges = List<Loose> where it.size <= 3

// Every number that the house could have had during `year`. This tries each half-year in which each
// change could have come, and each order of those that came together.
fn doors_during(year: Int, changes: [Loose]) -> Set<Int> {
  var histories: List<List<Int>> = [[]]
  for change in changes {
    (first, last) = (min(change.from, change.to), max(change.from, change.to))
    var longer = List<List<Int>>()
    for history in histories {
      for half in 2 * first..2 * last + 2 { longer.push(history + [half]) }
    }

    histories = longer
  }

  var doors = Set<Int>()
  for halves in histories {
    for moment in 2 * year - 1..2 * year + 2 {
      newest = halves.filter(half => half <= moment).max()
      if newest is none { doors.add(1) }
      for at, half in halves {
        if half == newest { doors.add(changes[at].door) }
      }
    }
  }

  doors
}

test "a house is meant by just the numbers that some history gives it" (changes: FewChanges) {
  var town = Town {}
  town.streets[StreetId(1)] = Street { first_name: "Mill Lane" }
  town.buildings[bakery] = hamlet.house(StreetId(1), "1", "1800", "")
  for at, change in changes {
    town.renumberings[RenumberingId(at)] = Renumbering {
      street: StreetId(1),
      date: date("{1900 + min(change.from, change.to)} to {1900 + max(change.from, change.to)}"),
      numbers: Map.of_pairs<BuildingId, Text>([(bakery, "{change.door}")]),
    }
  }

  places = Gazetteer(town)
  for year in -1..=4 {
    doors = doors_during(year, changes)
    for door in 1..=3 {
      written = address.parse("{door} Mill Lane", places.streets)
      is_meant = candidates(places, written, years.only(1900 + year)) == [bakery]
      expect (year, door, is_meant) == (year, door, doors.has(door))
    }
  }
}

test "a namesake has had the same number in a street of the same name" {
  var town = hamlet.town()
  expect namesakes(Gazetteer(town), hotel).map(it => it.building) == [villa]

  // Having no number isn't sharing one.
  for id in [forge, cinema] { town.buildings[id].first_number = "" }
  expect namesakes(Gazetteer(town), forge).is_empty()
}
