// The archive that the page opens with. Its sources are chosen to show each kind of difficulty.
import ../rules/archive { Archive }
import ../rules/facade { Facade }
import ../rules/source { Details, Kind, Source }
import ./streets { date, front }

pub fn archive() -> Archive {
  var made = Archive()
  streets.lay_out(edit made)
  for at, it in photographs() + papers() + directories() {
    shelf_mark = "LH/{it.details.kind.name[..3].upper_ascii()}/{(at + 1).zero_pad(3)}"
    made.apply(:add_source(it.address, Details { ..it.details, shelf_mark }))
  }

  made
}

fn photo(address: Str, when: Str, title: Str, sketch: Facade, note: Str = "") -> Source {
  Source { address, details: Details { kind: :photograph, title, date: date(when), note, sketch } }
}

fn paper(kind: Kind, address: Str, when: Str, title: Str, note: Str = "") -> Source {
  Source { address, details: Details { kind, title, date: date(when), note } }
}

fn photographs() -> List<Source> {
  [
    photo(
      "No. 7, High St.",
      "the 1900s",
      "Bunting for the fair",
      front(:inn, :limewash, 2),
      note: "Pencilled on the mount. A sign hangs from the front.",
    ),
    photo("7 High Street", "1895", "A brewer's dray unloading", front(:inn, :limewash, 2)),
    photo(
      "7 High St",
      "1905",
      "The hunt meets on Boxing Day",
      front(:inn, :limewash, 2),
      note: "This looks nothing like the chemist's. Is the renumbering dated too early?",
    ),
    photo("7 HIGH STREET", "the 1930s", "Mr Quill at his door", front(:shop, :brick, 3)),
    photo("4 High-street", "c. 1890", "Carboys in the window", front(:shop, :brick, 3)),
    photo("3 High St.", "1906", "The bread van", front(:shop, :limewash, 2)),
    photo("12 High St", "Edwardian", "Staff on the pavement", front(:shop, :stone, 3)),
    photo("8 High Street", "the 1920s", "A crowd in the rain", front(:modern, :limewash, 2)),
    photo("The Forge, High St.", "c. 1910", "Shoeing a shire", front(:works, :stone, 1)),
    photo("Corn Exchange", "1887", "Golden Jubilee dinner", front(:hall, :stone, 2)),
    photo("3 Station Rd", "the 1920s", "A family and their Morris", front(:villa, :limewash, 2)),
    photo(
      "4 Station Road",
      "the 1920s",
      "A porter at home",
      front(:house, :stone, 2),
      note: "Today's number 4 wasn't built until 1931.",
    ),
    photo("7, Station Rd.", "c. 1900", "The station omnibus", front(:inn, :brick, 3)),
    photo("5 Mill La.", "the 1920s", "Floodwater at the gate", front(:cottage, :limewash, 2)),
    photo("Lark Mill", "late Victorian", "Mill hands at noon", front(:works, :brick, 3)),
    photo("Church Walk", "c. 1900", "Children with a hoop", front(:cottage, :brick, 1)),
    photo("5 Hanover St.", "1896", "A garden party", front(:villa, :brick, 3)),
    photo("Free Library, Hanover St", "1904", "The reading room", front(:hall, :stone, 1)),
    photo("7 Jellicoe St", "1953", "The darts team", front(:inn, :stone, 2)),
  ]
}

fn papers() -> List<Source> {
  [
    paper(:deed, "No. 4 Corn-street", "1861", "Lease to Josiah Quill, druggist"),
    paper(:deed, "Jubilee Villa, Gallows Lane", "1898", "A glazier's bill"),
    paper(
      :deed,
      "6 Station Road",
      "1938",
      "A coal merchant's receipt",
      note: "The year is smudged, and may be 1968.",
    ),
    paper(:newspaper, "16 High-street", "Nov. 1940", "Fined for showing a light"),
    paper(:newspaper, "7 High Street", "1968", "Chemist marks a century of trade"),
    paper(:newspaper, "4 Mill Lane", "1974", "Thatcher at work"),
    paper(
      :letter,
      "Miss E. Tapley, 3 Hanover Street",
      "1921",
      "A postcard from Margate",
      note: "The sender hadn't taken to the street's new name.",
    ),
    paper(
      :letter,
      "2 Chruch Wlak",
      "1916",
      "A field postcard",
      note: "Written in haste, in pencil.",
    ),
    paper(:letter, "The Vicarage", "1912", "An appeal for the organ fund"),
  ]
}

fn directory(when: Str, book: Str, entries: [(Str, Str)]) -> List<Source> {
  entries.map(((who, address)) => paper(:directory, address, when, who, note: "From {book}."))
}

fn directories() -> List<Source> {
  in_1868 = [
    ("Pike, Thos., baker", "3 Corn st"),
    ("Oddie, Wm., victualler", "7 Corn st"),
    ("Garth, Eli, smith", "13 Corn st"),
    ("Marl, Jas., miller", "2 Mill la"),
    ("Fenn, the Misses, school", "1 Hanover st"),
  ]
  in_1900 = [
    ("Birtle, Geo., saddler", "2 High st"),
    ("Pike & Son, bakers", "3 High st"),
    ("Quill, Josiah, chemist", "4 High st"),
    ("Oddie, Mrs Ann, innkeeper", "7 High st"),
    ("Sayle, Dr Henry, surgeon", "11 High st"),
    ("Tapley Bros., drapers", "12 High st"),
    ("Crake, Alf., signalman", "3 Station rd"),
    ("Loam, Mrs, laundress", "4 Mill la"),
    ("Fry, Ald. Septimus", "2 Hanover st"),
  ]
  in_1936 = [
    ("Birtle, Geo., cycle agent", "3 High st"),
    ("Pike & Son, confectioners", "5 High st"),
    ("Quill, Arthur, M.P.S.", "7 High st"),
    ("Regal Picture Co.", "8 High st"),
    ("Oddie, Wm., licensee", "13 High st"),
    ("Crake, Mrs A.", "3 Old Station rd"),
    ("Vane, Capt. R.", "3 Station rd"),
    ("Loam, Miss, dressmaker", "5 Mill la"),
    ("Tapley, Miss E.", "3 Jellicoe st"),
  ]
  directory("1868", "Harrow's County Gazetteer", in_1868)
    + directory("1900", "Pell's Directory", in_1900)
    + directory("1936", "Pell's Directory", in_1936)
}
