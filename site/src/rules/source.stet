// A photograph, a directory entry or another document that gives an address.
import json { Json }
import ./address { Address }
import ./dating { Dating }
import ./facade { Facade }
import ./gazetteer { Gazetteer }
import ./town { BuildingId }

pub type SourceId = distinct Int

pub table Kind | label: Str {
  photograph   | "Photograph"
  directory    | "Directory entry"
  newspaper    | "Newspaper"
  letter       | "Letter"
  deed         | "Deed or bill"
}

// All that can be revised about a source. If the address is misspelled or garbled, `read_as` has
// the librarian's reading of it, which is looked up in its place. `sketch` is what a picture
// shows.
pub data Details {
  kind: Kind,
  title: Text,
  date: Dating,
  read_as: Text = "",
  shelf_mark: Text = "",
  note: Text = "",
  sketch: Facade? = none,
}

// Someone's choice of building. `fitted` is whether the address led there when they chose it, and
// `led_to` has every building that it led to then. That's none if it was saved by an older page.
pub data Decision {
  building: BuildingId,
  reason: Text,
  fitted: Bool,
  led_to: List<BuildingId>? = none,
}

// `address` is exactly as the source wrote it, down to its spaces.
pub data Source { address: Text, details: Details, decision: Decision? = none }
pub Source is Json

pub fn Source.reading(self, places: Gazetteer) -> Address {
  // The written address is what's looked up, unless the librarian has given a reading.
  claim if @details.read_as.is_blank() { result == address.parse(@address, places.streets) }
  claim if not @details.read_as.is_blank() {
    result == address.parse(@details.read_as, places.streets)
  }

  address.parse(
    if @details.read_as.is_blank() { @address } else { @details.read_as },
    places.streets,
  )
}
