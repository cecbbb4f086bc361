// A town that's small enough to work out by hand, for the other tests to share.
//
//   High Street, which was Corn Street until 1872, is renumbered in 1903:
//     the bakery (1850) goes from 2 to 3, and the Bell (1800) from 3 to 5.
//     The forge (1820) stays 4 until it's pulled down in 1924. The cinema (1926) is 4 after it.
//   Station Road becomes Old Station Road in 1926, when Gallows Lane takes its name.
//     Each has a number 1: the hotel (1862) and the villa (the 1880s).
import ./archive { Archive }
import ./dating { Dating }
import ./directory { Directory, DirectoryId }
import ./paste
import ./plan { Way }
import ./source { Details, Source, SourceId }
import ./town { Building, BuildingId, Renaming, Renumbering, RenumberingId, Street, StreetId, Town }

pub const high_street = StreetId(1)
pub const old_station_road = StreetId(2)
pub const station_road = StreetId(3)
pub const bakery = BuildingId(4)
pub const bell = BuildingId(5)
pub const forge = BuildingId(6)
pub const cinema = BuildingId(7)
pub const hotel = BuildingId(8)
pub const villa = BuildingId(9)
pub const odds_and_evens = RenumberingId(10)
pub const dray = SourceId(11)
pub const bunting = SourceId(12)
pub const snow = SourceId(13)
pub const loaves = SourceId(14)
pub const rubble = SourceId(15)
pub const kemps = DirectoryId(16)
pub const pike = SourceId(17)
pub const pike_junior = SourceId(18)

pub fn date(written: Str) -> Dating {
  dating.parse(written) else panic("a test's date is unreadable")
}

pub fn house(street: StreetId, first_number: Str, built: Str, name: Str) -> Building {
  Building { street, first_number, built: date(built), name }
}

pub fn photo(address: Str, when: Str, title: Str = "A photograph") -> Source {
  Source { address, details: Details { kind: :photograph, title, date: date(when) } }
}

fn renamed(first_name: Str, name: Str, year: Str) -> Street {
  Street { first_name, renamings: [Renaming { name, date: date(year) }] }
}

pub fn renumbered_in(written: Str) -> Renumbering {
  numbers = Map.of_pairs<BuildingId, Text>([(bakery, "3"), (bell, "5")])
  Renumbering { street: high_street, date: date(written), numbers }
}

pub fn town() -> Town {
  var made = Town {}
  made.streets[high_street] = renamed("Corn Street", "High Street", "1872")
  made.streets[old_station_road] = renamed("Station Road", "Old Station Road", "1926")
  made.streets[station_road] = renamed("Gallows Lane", "Station Road", "1926")
  made.buildings[bakery] = house(high_street, "2", "1850", "Bakery")
  made.buildings[bell] = house(high_street, "3", "1800", "Bell")
  made.buildings[forge] = house(high_street, "4", "1820", "Forge")
  made.buildings[forge].demolished = date("1924")
  made.buildings[cinema] = house(high_street, "4", "1926", "Cinema")
  made.buildings[hotel] = house(old_station_road, "1", "1862", "Hotel")
  made.buildings[villa] = house(station_road, "1", "the 1880s", "Villa")
  for at, id in [high_street, old_station_road, station_road] {
    made.streets[id].way = [Way.market, Way.halt, Way.east][at]
  }

  for at, id in [bakery, bell, forge, cinema, hotel, villa] {
    made.buildings[id].plot = u8([0, 2, 1, 1, 0, 0][at])
  }

  made.renumberings[odds_and_evens] = renumbered_in("1903")
  made
}

// The same town, with five photographs.
pub fn filed() -> Archive {
  var made = Archive()
  for _, street in town().streets { made.apply(:save_street(none, street)) }
  for _, building in town().buildings { made.apply(:save_building(none, building)) }
  made.apply(:save_renumbering(none, renumbered_in("1903")))
  photos = [
    photo("3 High St.", "1895", title: "Dray"),
    photo("No. 3,  HIGH-street ", "the 1900s", title: "Bunting"),
    photo("3 High Street", "1905", title: "Snow"),
    photo("3 High Street", "1930", title: "Loaves"),
    photo("4 High Street", "1925", title: "Rubble"),
  ]
  for each_photo in photos {
    made.apply(:add_source(each_photo.address, each_photo.details))
  }

  made
}

pub const kemps_page = "High st:\nPike | 2\nPike, jun. | do."

// The same again, with a directory of two entries.
pub fn with_directory() -> Archive {
  var made = filed()
  made.apply(:save_directory(none, Directory {
    name: "Kemp's",
    date: date("1900"),
    shelf_mark: "K/1",
  }))

  made.apply(:add_entries(kemps, paste.new_entries(paste.read(kemps_page, Set()))))
  made
}
