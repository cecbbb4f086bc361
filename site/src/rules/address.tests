test "the usual ways to write one address read alike" {
  written = each(
    "12 High Street",
    "No. 12, High St.",
    "12 HIGH-STREET",
    "High Street 12",
    "12, the High St",
    "  12   High  Str ",
    "12 High Street, Larkholt",
    "12 High Street Larkholt",
    "#12 High St",
  )
  expect parse(written) == Address { numbers: ["12"], names: ["high street"] }
}

test "other parts are kept apart from the street" {
  expect parse("J. Pike, baker, 12 High St.").names == ["j pike", "baker", "high street"]
  expect parse("“Rose Cott.”, Mill La.") == Address { names: ["rose cottage", "mill lane"] }
  expect parse("Flat 2, 14 High Street").numbers == ["14"]
}

test "a longer name isn't taken for the name inside it" {
  expect parse("3 Old Station Road").names == ["old station road"]
  expect parse("3 Larkholt Road").names == ["larkholt road"]
}

test "several numbers, and unusual ones" {
  expect parse("12 & 14 High St").numbers == ["12", "14"]
  expect parse("Nos. 10, 12 and 14 High St").numbers == ["10", "12", "14"]
  expect parse(each("12–14 High St", "12 - 14 High St")).numbers == ["12", "13", "14"]
  expect parse("112-14 High St").numbers == ["112", "113", "114"]
  expect parse("12A High St").numbers == ["12a"]
  expect parse("12 1/2 High St").numbers == [key_of("12½")]
}

test "a number after the street doesn't replace the house's" {
  expect parse("12 High Street, Larkholt 4").numbers == ["12"]
}

test "names compare whatever their spelling" {
  expect key_of("St. Anne’s Rd") == key_of("Saint Annes Road")
  expect key_of("Mill Lane") != key_of("Mill Road")
}

test "what the records may use as a name or a number" {
  expect is_one_name("The Old Bell") and is_one_name("Fox & Hounds")
  expect not is_one_name(each("", "The", "5th Avenue", "Mill Lane, East"))
  expect is_one_number("12") and is_one_number("12A")
  expect not is_one_number("12-14") and not is_one_number("twelve") and not is_one_number("")
}

test "no text panics, or reads as a blank name" (written: Text) {
  address = parse(written)
  expect not address.names.has("") and not address.numbers.has("")
}
