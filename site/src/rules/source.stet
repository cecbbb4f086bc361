// A photograph, a directory entry or another document that gives an address.
import json { Json }
import ./address { Address }
import ./borrowing { Borrowed }
import ./dating { Dating }
import ./directory { Directory, DirectoryId, PageEntry }
import ./facade { Facade }
import ./gazetteer { Gazetteer }
import ./town { BuildingId }

pub type SourceId = distinct Int

pub table Kind | label: Str {
  photograph   | "Photograph"
  directory    | "Directory entry"
  newspaper    | "Newspaper"
  letter       | "Letter"
  deed         | "Deed or bill"
}

// All that can be revised about a source. If the address is misspelled or garbled, `read_as` has
// the librarian's reading of it, which is looked up in its place. `sketch` is what a picture
// shows.
pub data Details {
  kind: Kind,
  title: Text,
  date: Dating,
  read_as: Text = "",
  shelf_mark: Text = "",
  note: Text = "",
  sketch: Facade? = none,
}

// Someone's choice of building. `fitted` is whether the address led there when they chose it, and
// `led_to` has every building that it led to then. That's none if it was saved by an older page.
pub data Decision {
  building: BuildingId,
  reason: Text,
  fitted: Bool,
  led_to: List<BuildingId>? = none,
}

// The directory that an entry was pasted into, and the words that it borrowed on its page. The
// title that it had there is kept, so that it's still known by its line once that has been
// corrected.
pub data Origin { directory: DirectoryId, borrowed: Borrowed, pasted_title: Text }

// `address` is exactly as the source wrote it, down to its spaces.
pub data Source {
  address: Text,
  details: Details,
  decision: Decision? = none,
  origin: Origin? = none,
}

pub Source is Json

// Returns the source that an entry becomes in a directory.
pub fn from_entry(id: DirectoryId, book: Directory, entry: PageEntry) -> Source {
  Source {
    address: entry.address,
    details: Details {
      kind: :directory,
      title: entry.title,
      date: book.date,
      shelf_mark: book.shelf_mark,
    },
    origin: Origin { directory: id, borrowed: entry.borrowed, pasted_title: entry.title },
  }
}

pub fn Details.within(self, book: Directory) -> Details {
  Details { ..self, date: book.date, shelf_mark: book.shelf_mark }
}

pub fn Source.is_in(self, id: DirectoryId) -> Bool { @origin?.directory == id }

pub fn Source.borrowed(self) -> Borrowed { @origin?.borrowed else Borrowed {} }

pub fn Source.as_entry(self) -> PageEntry {
  PageEntry { title: @details.title, address: @address, borrowed: @borrowed() }
}

pub fn Source.full_wording(self) -> Text {
  claim if @origin is none { result == @address }

  borrowing.full_wording(@address, @borrowed())
}

pub fn Source.reading(self, places: Gazetteer) -> Address {
  // The written address is what's looked up, with any words that it borrows, unless the librarian
  // has given a reading.
  claim if @details.read_as.is_blank() and @origin is none {
    result == address.parse(@address, places.streets)
  }

  claim if @details.read_as.is_blank() and @origin is some(origin) {
    result == address.parse(borrowing.full_wording(@address, origin.borrowed), places.streets)
  }

  claim if not @details.read_as.is_blank() {
    result == address.parse(@details.read_as, places.streets)
  }

  if @details.read_as.is_blank() {
    address.parse(@full_wording(), places.streets)
  } else {
    address.parse(@details.read_as, places.streets)
  }
}
