// The streets of Larkholt, an invented town, with their buildings and their renumberings.
import ../rules/archive { Archive }
import ../rules/dating { Dating }
import ../rules/facade { Facade, Storeys, Style, Wall }
import ../rules/plan { Plot, Way }
import ../rules/town { Building, BuildingId, Renaming, Renumbering, Street, StreetId }

// `numbers` has a building's first number, and then what each renumbering of its street gave it.
// A dash means that a renumbering left it out.
data House {
  plot: Plot,
  numbers: Text,
  built: Text,
  facade: Facade,
  name: Text,
  gone: Text,
  note: Text,
}

pub fn date(written: Str) -> Dating {
  dating.parse(written) else panic("the sample has a date that can't be read")
}

pub fn front(style: Style, wall: Wall, storeys: Storeys) -> Facade {
  Facade { style, wall, storeys }
}

fn house(
  plot: Plot,
  numbers: Str,
  built: Str,
  facade: Facade,
  name: Str = "",
  gone: Str = "",
  note: Str = "",
) -> House {
  House { plot, numbers, built, facade, name, gone, note }
}

fn street(way: Way, first_name: Str, renamed: [(Str, Str)]) -> Street {
  Street {
    way,
    first_name,
    renamings: renamed.map(((name, when)) => Renaming { name, date: date(when) }),
  }
}

fn add(edit archive: Archive, road: Street, houses: [House], renumberings: [(Str, Str)] = []) {
  id = StreetId(archive.next_id)
  archive.apply(:save_street(none, road))
  first_building = archive.next_id
  for it in houses {
    building = Building {
      street: id,
      first_number: it.numbers.cut(' ').0,
      built: date(it.built),
      demolished: if it.gone.is_empty() { none } else { date(it.gone) },
      name: it.name,
      note: it.note,
      facade: it.facade,
      plot: it.plot,
    }

    archive.apply(:save_building(none, building))
  }

  for round, (when, note) in renumberings {
    var numbers = Map<BuildingId, Text>()
    for at, it in houses {
      given = it.numbers.words().list()
      number = given.get(round + 1) else continue
      if number != "-" { numbers[BuildingId(first_building + at)] = number }
    }

    archive.apply(:save_renumbering(none, Renumbering {
      street: id,
      date: date(when),
      numbers,
      note,
    }))
  }
}

pub fn lay_out(edit archive: Archive) {
  add_high_street(edit archive)
  add_mill_lane(edit archive)
  add_old_station_road(edit archive)
  add_station_road(edit archive)
  add_jellicoe_street(edit archive)
  add_church_walk(edit archive)
}

fn add_high_street(edit archive: Archive) {
  houses = [
    house(0, "1", "c. 1790", front(:cottage, :limewash, 1)),
    house(2, "2 3", "1840", front(:shop, :stone, 2), note: "A saddler's, and later a cycle shop."),
    house(
      4,
      "3 5",
      "1840",
      front(:shop, :limewash, 2),
      note: "The Pikes baked here for a century.",
    ),
    house(6, "4 7", "c. 1820", front(:shop, :brick, 3), note: "A chemist's since the 1860s."),
    house(8, "5 9", "1857", front(:hall, :stone, 2), name: "Corn Exchange"),
    house(10, "6 11", "1884", front(:house, :stone, 3), name: "Bank House"),
    house(12, "7 13", "before 1750", front(:inn, :limewash, 2), name: "The Blue Boar"),
    house(14, "8 15", "the 1830s", front(:house, :brick, 3)),
    house(1, "16 2", "the 1830s", front(:house, :stone, 2)),
    house(3, "15 4", "the 1830s", front(:house, :brick, 2)),
    house(5, "14 6", "1866", front(:shop, :brick, 2)),
    house(7, "13 8", "c. 1800", front(:works, :stone, 1), name: "The Forge", gone: "1924"),
    house(7, "8", "1926", front(:modern, :limewash, 2), name: "Regal Cinema"),
    house(9, "12 10", "1851", front(:shop, :stone, 3), note: "Built for Tapley's, the drapers."),
    house(11, "11 12", "1878", front(:villa, :brick, 2), note: "The doctor's house."),
    house(13, "10 14", "c. 1810", front(:shop, :limewash, 3), name: "Post Office"),
    house(15, "9 16", "c. 1810", front(:house, :limewash, 3), gone: "1941", note: "Bombed."),
    house(15, "16", "late 1950s", front(:modern, :brick, 3), name: "Market Flats"),
  ]
  note = "From up one side and down the other, to odds and evens. The date is from Alderman Fry's "
    + "memoirs, but the council minutes, just back from the binder, say 1908."
  road = street(:market, "Corn Street", [("High Street", "1872")])
  add(edit archive, road, houses, renumberings: [("1903", note)])
}

fn add_mill_lane(edit archive: Archive) {
  houses = [
    house(0, "1 - 8", "1788", front(:works, :brick, 3), name: "Lark Mill"),
    house(1, "2 - 7", "c. 1800", front(:house, :stone, 2), name: "Mill House"),
    house(2, "3 - 6", "c. 1800", front(:cottage, :stone, 1)),
    house(3, "4 - 5", "1926", front(:house, :limewash, 2)),
    house(4, "4 5 4", "the 1840s", front(:cottage, :limewash, 2), name: "Rose Cottage"),
    house(5, "5 6 3", "the 1840s", front(:house, :brick, 2)),
    house(6, "6 7 2", "1869", front(:hall, :brick, 1), name: "Bethel Chapel"),
    house(7, "7 8", "c. 1800", front(:cottage, :brick, 1), gone: "the 1930s"),
  ]
  renumberings = [
    ("1923–25", "Moved up by one, to make room for a new house. Known only from the rate books."),
    ("1958", "Turned about at the Post Office's request, to run from the town to the river."),
  ]
  add(edit archive, street(:mill, "Mill Lane", []), houses, renumberings: renumberings)
}

fn add_old_station_road(edit archive: Archive) {
  houses = [
    house(0, "1", "c. 1830", front(:cottage, :stone, 2)),
    house(1, "2", "1864", front(:shop, :brick, 2)),
    house(2, "3", "1870", front(:house, :brick, 2)),
    house(3, "4", "1870", front(:house, :stone, 2)),
    house(4, "5", "the 1880s", front(:house, :brick, 3)),
    house(6, "7", "1863", front(:inn, :brick, 3), name: "Railway Hotel"),
    house(7, "8", "1865", front(:works, :brick, 2), name: "The Maltings", gone: "1971"),
  ]
  road = street(:halt, "Hog Lane", [("Station Road", "1862"), ("Old Station Road", "1926")])
  add(edit archive, road, houses)
}

fn add_station_road(edit archive: Archive) {
  houses = [
    house(0, "1", "before 1800", front(:cottage, :limewash, 1), name: "Toll Cottage"),
    house(1, "2", "1897", front(:villa, :stone, 2), name: "Jubilee Villa"),
    house(2, "3", "1909", front(:villa, :limewash, 2)),
    house(3, "4", "1931", front(:villa, :brick, 2)),
    house(4, "5", "1934", front(:villa, :limewash, 1)),
    house(5, "6", "the 1960s", front(:modern, :brick, 1)),
    house(7, "8", "1988", front(:modern, :stone, 2)),
  ]
  add(edit archive, street(:east, "Gallows Lane", [("Station Road", "1926")]), houses)
}

fn add_jellicoe_street(edit archive: Archive) {
  houses = [
    house(6, "1", "1825", front(:house, :stone, 3)),
    house(7, "2", "1825", front(:house, :limewash, 3)),
    house(4, "3", "1827", front(:house, :brick, 3)),
    house(5, "4", "1874", front(:hall, :brick, 2), name: "Board School"),
    house(2, "5", "the 1890s", front(:villa, :brick, 3), name: "The Laurels"),
    house(3, "6", "1902", front(:hall, :stone, 1), name: "Free Library", note: "You are here."),
    house(0, "7", "c. 1780", front(:inn, :stone, 2), name: "The Ferryman"),
  ]
  add(edit archive, street(:bridge, "Hanover Street", [("Jellicoe Street", "1917")]), houses)
}

fn add_church_walk(edit archive: Archive) {
  houses = [
    house(0, "1", "1702", front(:cottage, :brick, 1), name: "The Almshouses"),
    house(1, "2", "18th century", front(:cottage, :limewash, 2)),
    house(2, "3", "early Victorian", front(:house, :stone, 2)),
    house(5, "4", "1848", front(:villa, :stone, 3), name: "The Vicarage"),
  ]
  add(edit archive, street(:church, "Church Walk", []), houses)
}
