import ./archive { Change }
import ./hamlet { bell, bunting }
import ./source { Decision, Details }

fn with_photos(photos: [(Str, Str)]) -> Archive {
  var archive = hamlet.filed()
  for (written, when) in photos {
    archive.apply(:add_source(written, hamlet.photo(written, when).details))
  }

  archive
}

fn offers(archive: Archive, id: Int) -> List<Int> {
  offered(archive, Index.of(archive), SourceId(id)).map(other => Int(other))
}

// Nothing stood in 1700, so both are in To decide. Each is offered with the other, or neither is.
fn are_same(one: Str, other: Str) -> Bool {
  archive = with_photos([(one, "1700"), (other, "1700")])
  expect offers(archive, 16).has(17) == offers(archive, 17).has(16)
  offers(archive, 16).has(17)
}

test "addresses are the same however their names and numbers are written" {
  (one, other) = each(
    ("No. 7, High St.", "7, HIGH STREET"),
    ("7 High st, HIGH STREET", "High Street 7, Larkholt"),
    ("11-12 High St", "12 & 11 High St"),
    ("3 High St & 5 High St", "3, 5 & 5 High St"),
    ("3 High st. & 4 Mill la", "4 Mill Lane; 3 High Street"),
    ("7 Albert Terr.", "7, Albert Terrace"),
    ("The Bell", "bell"),
    ("High St", "High Street"),
    ("Flat 1, 7 High St", "Flat 2, 7 High St"),
    ("7 High St, near the church", "7 High St (near church)"),
    ("Rear of 7 High St", "rear of 7 High Street"),
    ("illegible", "[Illegible]"),
    ("1-60000 High St", "1 to 60000 High St"),
  )
  expect are_same(one, other)
}

test "addresses differ by any name, or by any number of a name" {
  (one, other) = each(
    ("7 High St", "3 High St"),
    ("7 High St", "7a High St"),
    ("7 High St", "7 & 9 High St"),
    ("7 High St", "High St"),
    ("7 High St", "7 Corn St"),
    ("7 High St", "7 Albert Terrace"),
    ("7 High St", "J. Pike, 7 High St"),
    ("7 High St", "7 High St, Loamshire"),
    ("3 High St", "The Bell, 3 High St"),
    ("7 High St", "7? High St"),
    ("Albert Terrace 7", "Albert Terrace 9"),
    ("3 High St & 4 Mill La", "4 High St & 3 Mill La"),
    ("7 Albert Terrace, High St", "Albert Terrace, 7 High St"),
  )
  expect not are_same(one, other)
}

test "an address that has no name, or is unsure, isn't even the same as its twin" {
  written = each(
    "",
    "7",
    "No. 7, Larkholt",
    "—",
    "do.",
    "9 Ditto",
    "7? High St",
    "The Bell?",
    "opposite 7 High St",
    "nr. Flat 2, High St",
    "Opposite the Bell",
    "High St, near the church",
  )
  expect not are_same(written, written)
}

test "a word such as “near” in a recorded name leaves an address sure" {
  written = each("Near Cottage", "Near Cottage, 9 High St")
  var archive = with_photos([(written, "1700"), (written, "1700")])
  expect offers(archive, 16) == []
  archive.apply(:save_building(none, hamlet.house(hamlet.high_street, "9", "1850", "Near Cottage")))
  expect offers(archive, 16) == [17]
}

test "the others in To decide are offered in its order, and those that are Certain aren't" {
  archive = with_photos([
    ("3 High St", "c. 1908"),
    ("3 High St", "1903"),
    ("3 High St", "1700"),
    ("3 High St", "1903"),
  ])
  expect offers(archive, 17) == [18, 19, Int(bunting), 16]
  expect offers(archive, Int(hamlet.dray)) == [18, 17, 19, Int(bunting), 16]
  expect offers(archive, 99) == []
}

test "a source that has a decision isn't offered, even if that's in doubt or set aside" {
  var archive = with_photos([("3 High St", "1903")])
  expect offers(archive, 16) == [Int(bunting)]
  archive.apply(:decide(bunting, Decision { building: bell, reason: "", fitted: true }, Map()))

  // Without the Bell, the dray is waiting too.
  (correction, waiting): (Change, List<Int>) = each(
    (:save_renumbering(hamlet.odds_and_evens, hamlet.renumbered_in("1899")), []),
    (:remove_building(bell), [Int(hamlet.dray)]),
  )
  archive.apply(correction)
  expect Index.of(archive).undecided().any(placed => placed.source == bunting)
  expect offers(archive, 16) == waiting
}

test "“Read as” replaces the written address, with its doubts" {
  var archive = with_photos([("3? Hihg", "1903"), ("3 High St", "1903")])
  for (id, read_as) in [(16, "3 High Street"), (17, "2 High Street")] {
    details = Details { ..archive.sources[SourceId(id)].details, read_as }
    archive.apply(:revise_source(SourceId(id), details))
  }

  expect offers(archive, Int(bunting)) == [16]
}

table Name | written: Str {
  recorded | "High St"
  unknown  | "Albert Terrace"
  house    | "The Bell"
  town     | "Larkholt"
}

table Joint | written: Str {
  space     | " "
  comma     | ", "
  with_no   | ", No. "
  semicolon | "; "
  ampersand | " & "
}

type Piece = name(Name) | number
type Pieces = List<(Piece, Joint)> where 1 <= it.size <= 5

// Each number is its own position plus 10, so no two are alike. The one at `changed` is 99.
fn address_of(pieces: Pieces, changed: Int?) -> Text {
  var written = ""
  for at, (piece, joint) in pieces {
    if at > 0 { written.add(joint.written) }
    match piece {
      :name(name) => written.add(name.written)
      :number => written.add(if changed == at { "99" } else { "{at + 10}" })
    }
  }

  written
}

test "changing a house's number makes another address, wherever the number stands" (
  pieces: Pieces,
) {
  one = address_of(pieces, none)
  for at, (piece, _) in pieces {
    if piece != :number { continue }
    other = address_of(pieces, at)
    expect (one, other, are_same(one, other)) == (one, other, false)
  }

  // A flat's number makes no difference.
  expect (one, are_same("Flat 1, {one}", "Flat 2, {one}")) == (one, are_same(one, one))
}
