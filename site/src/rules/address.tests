// Each part of an address, with its numbers first, in a town that has just these two streets.
pub fn parts_of(written: Str) -> List<Text> {
  streets: List<Text> = ["high street", "mill lane"]
  parse(written, Set.of(streets)).parts.map(part => (part.numbers + [part.name]).join("|"))
}

test "the usual ways to write one address read alike" {
  written = each(
    "12 High Street",
    "No. 12, High St.",
    "12 HIGH-STREET",
    "High Street 12",
    "12, the High St",
    "  12   High  Str ",
    "12 High Street, Larkholt",
    "12 High Street Larkholt",
    "#12 High St",
  )
  expect parts_of(written) == ["12|high street"]
}

test "other parts are kept apart from the street" {
  expect parts_of("J. Pike, baker, 12 High St.") == ["j pike", "baker", "12|high street"]
  expect parts_of("“Rose Cott.”, Mill La.") == ["rose cottage", "mill lane"]
  expect parts_of("Flat 2, 14 High Street") == ["14|high street"]
}

test "a longer name isn't taken for the name inside it" {
  expect parts_of("3 Old Station Road") == ["3|old station road"]
  expect parts_of("3 Larkholt Road") == ["3|larkholt road"]
}

test "several numbers, and unusual ones" {
  expect parts_of("12 & 14 High St") == ["12|14|high street"]
  expect parts_of("Nos. 10, 12 and 14 High St") == ["10|12|14|high street"]
  expect parts_of(each("12–14 High St", "12 - 14 High St")) == ["12|13|14|high street"]
  expect parts_of("112-14 High St") == ["112|113|114|high street"]
  expect parts_of("12A High St") == ["12a|high street"]
  expect parts_of("12 1/2 High St") == ["{key_of("12½")}|high street"]
}

test "a number after the street doesn't replace the house's" {
  expect parts_of("12 High Street, Larkholt 4") == ["12|high street", "larkholt"]
  expect parts_of("12 High Street, 4") == ["12|high street"]
  expect parts_of("12 High Street, 4, Mill Lane") == ["12|high street", "4|mill lane"]
}

test "a recorded street with no number takes those after it, up to a comma or the end" {
  expect parts_of("High St, Nos. 10, 12 & 14, Loamshire") == ["10|12|14|high street", "loamshire"]
  expect parts_of(each("High St 12, Mill La 4", "High St 12, 4 Mill La", "High St 12; 4, Mill La"))
    == ["12|high street", "4|mill lane"]
  expect parts_of("High St, 4, Mill La") == ["4|high street", "mill lane"]
  expect parts_of(each("High St, 4 Mill La", "High St 4 & Mill La 9"))
    == ["high street", "4|mill lane"]
}

test "no other name takes the numbers after it" {
  expect parts_of("Pike, 12, High St") == ["pike", "12|high street"]
  expect parts_of("High St, Loamshire 4") == ["high street", "loamshire"]
}

test "names compare whatever their spelling" {
  expect key_of("St. Anne’s Rd") == key_of("Saint Annes Road")
  expect key_of("Mill Lane") != key_of("Mill Road")
}

test "what the records may use as a name or a number" {
  expect is_one_name("The Old Bell") and is_one_name("Fox & Hounds")
  expect not is_one_name(each("", "The", "5th Avenue", "Mill Lane, East"))
  expect is_one_number("12") and is_one_number("12A")
  expect not is_one_number("12-14") and not is_one_number("twelve") and not is_one_number("")
}

test "no text panics, or reads as a blank name" (written: Text) {
  address = parse(written, Set.of([key_of("High St")]))
  expect address.parts.all(part => part.name != "" and not part.numbers.has(""))
}

// Words that a name may have. Those that aren't plain mean something else before a number.
table NameWord | written: Str    | is_plain: Bool {
  iron         | "Iron"          | true
  letter       | "A"             | true
  saint        | "St."           | true
  annes        | "Anne’s"        | true
  hyphened     | "Stoke-on-Lark" | true
  the          | "The"           | false
  ampersand    | "&"             | false
  number       | "No"            | false
  flat         | "Flat"          | false
  flats        | "Flats"         | false
  room         | "Room"          | false
  town         | "Larkholt"      | false
}

fn expect_found(name: Str, written: Str) {
  key = key_of(name)
  is_found = parse(written, Set.of([key])).parts.has(Part { name: key, numbers: ["12"] })
  expect (written, is_found) == (written, true)
}

test "a street is found under any name that the records accept" {
  for first in NameWord.all {
    for second in NameWord.all {
      for third in NameWord.all {
        name = "{first.written} {second.written} {third.written}"
        if not is_one_name(name) { continue }
        expect_found(name, "12 {name}")
        expect_found(name, "Pike, No. 12, {name}, Larkholt")
        expect_found(name, "{name}, 12")
        if third.is_plain { expect_found(name, "{name} 12") }
      }
    }
  }
}
