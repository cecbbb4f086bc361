import ./hamlet { bakery, bell, cinema, forge }
import ./town { RenumberingId }

test "a building has as today's address every one that it may still have" {
  var town = hamlet.town()
  town.buildings[bakery].name = ""
  expect title(Gazetteer(town), bakery) == "3 High Street"

  // This may have come before 1903, or after 1950.
  town.renumberings[RenumberingId(98)] = hamlet.renumbered_in("1880-1990")
  town.renumberings[RenumberingId(98)].numbers[bakery] = "7"
  town.renumberings[RenumberingId(99)] = hamlet.renumbered_in("1950")
  town.renumberings[RenumberingId(99)].numbers[bakery] = "9"
  places = Gazetteer(town)
  expect title(places, bakery) == "7 High Street or 9 High Street"
  expect history(places, bakery).map(it => it.number) == ["2", "2", "3", "7", "9"]
}

test "up to three buildings are named, and more are counted" {
  places = Gazetteer(hamlet.town())
  expect titles(places, [bakery, bell, forge]) == "Bakery or Bell or Forge"
  expect titles(places, [bakery, bell, forge, cinema]) == "any of 4 buildings"
}
