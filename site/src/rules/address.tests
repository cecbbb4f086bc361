// Each part of an address, with its numbers first, in a town that has just these two streets.
fn parts_of(written: Str) -> List<Text> {
  streets: List<Text> = ["high street", "mill lane"]
  parse(written, Set.of(streets)).parts.map(part => (part.numbers + [part.name]).join("|"))
}

test "the usual ways to write one address read alike" {
  written = each(
    "12 High Street",
    "No. 12, High St.",
    "12 HIGH-STREET",
    "High Street 12",
    "12, the High St",
    "  12   High  Str ",
    "12 High Street, Larkholt",
    "12 High Street Larkholt",
    "#12 High St",
  )
  expect parts_of(written) == ["12|high street"]
}

test "other parts are kept apart from the street" {
  expect parts_of("J. Pike, baker, 12 High St.") == ["j pike", "baker", "12|high street"]
  expect parts_of("“Rose Cott.”, Mill La.") == ["rose cottage", "mill lane"]
  expect parts_of("Flat 2, 14 High Street") == ["14|high street"]
}

test "a longer name isn't taken for the name inside it" {
  expect parts_of("3 Old Station Road") == ["3|old station road"]
  expect parts_of("3 Larkholt Road") == ["3|larkholt road"]
}

test "several numbers, and unusual ones" {
  expect parts_of("12 & 14 High St") == ["12|14|high street"]
  expect parts_of("Nos. 10, 12 and 14 High St") == ["10|12|14|high street"]
  expect parts_of(each("12–14 High St", "12 - 14 High St")) == ["12|13|14|high street"]
  expect parts_of("112-14 High St") == ["112|113|114|high street"]
  expect parts_of("12A High St") == ["12a|high street"]
  expect parts_of("12 1/2 High St") == ["{key_of("12½")}|high street"]
}

test "a number after the street doesn't replace the house's" {
  expect parts_of("12 High Street, Larkholt 4") == ["12|high street", "larkholt"]
  expect parts_of("12 High Street, 4") == ["12|high street"]
  expect parts_of("12 High Street, 4, Mill Lane") == ["12|high street", "4|mill lane"]
}

test "a recorded street with no number takes those after it, up to a comma or the end" {
  expect parts_of("High St, Nos. 10, 12 & 14, Loamshire") == ["10|12|14|high street", "loamshire"]
  expect parts_of(each("High St 12, Mill La 4", "High St 12, 4 Mill La", "High St 12; 4, Mill La"))
    == ["12|high street", "4|mill lane"]
  expect parts_of("High St, 4, Mill La") == ["4|high street", "mill lane"]
  expect parts_of(each("High St, 4 Mill La", "High St 4 & Mill La 9"))
    == ["high street", "4|mill lane"]
}

test "no other name takes the numbers after it" {
  expect parts_of("Pike, 12, High St") == ["pike", "12|high street"]
  expect parts_of("High St, Loamshire 4") == ["high street", "loamshire"]
}

test "a flat's number is ignored, wherever it's written" {
  written = each(
    "Flat No. 2, 12 High Street",
    "Flats 2 and 3, 12 High Street",
    "Rooms 1-3, 12 High Street",
    "Apt. 2, 12 High Street",
    "Flat 2 12 High Street",
    "12 High Street Flat 2",
    "High Street, Flat No. 2, No. 12",
  )
  expect parts_of(written) == ["12|high street"]
  expect parts_of("High Street, Flat No. 2") == ["high street"]
  expect parts_of("3 High st. & Flat 2, 4 Mill la") == ["3|high street", "4|mill lane"]
}

test "a house's name or number isn't taken for a flat's" {
  expect parts_of("Reading Room 6, High St") == ["reading room", "6|high street"]
  expect parts_of("Market Flats 16, High St") == ["market flats", "16|high street"]
  expect parts_of("The Flat 12 High St") == ["flat", "12|high street"]
}

test "names compare whatever their spelling" {
  expect key_of("St. Anne’s Rd") == key_of("Saint Annes Road")
  expect key_of("Mill Lane") != key_of("Mill Road")
}

test "what the records may use as a name or a number" {
  expect is_one_name("The Old Bell") and is_one_name("Fox & Hounds")
  expect not is_one_name(each("", "The", "5th Avenue", "Mill Lane, East"))
  expect is_one_number("12") and is_one_number("12A")
  expect not is_one_number("12-14") and not is_one_number("twelve") and not is_one_number("")
}

test "no text panics, or reads as a blank name" (written: Text) {
  address = parse(written, Set.of([key_of("High St")]))
  expect address.parts.all(part => part.name != "" and not part.numbers.has(""))
}

test "a flat may have a letter, or a number in words" {
  flat = each("Flat B", "Flat B2", "Flat 2a", "Room Two", "Apartment Twelve")
  expect parts_of("{flat}, 12 High Street") == ["12|high street"]
  expect parts_of("Rose Cottage, {flat}") == ["rose cottage"]
}

test "a name that begins like a flat keeps its words" {
  expect parts_of(each("12 Flat Iron Row", "No. 12, Flat Iron Row")) == ["12|flat iron row"]
  expect key_of("Flat Iron Lane") != key_of("Flat Holm Lane")
  expect is_one_name("Flat Lane") and not is_one_name("Flat A Row")
}

// Words that a name may have. Those that aren't plain mean something else before a number.
table Word  | written: Str    | is_plain: Bool {
  iron      | "Iron"          | true
  letter    | "A"             | true
  saint     | "St."           | true
  annes     | "Anne’s"        | true
  hyphened  | "Stoke-on-Lark" | true
  the       | "The"           | false
  ampersand | "&"             | false
  number    | "No"            | false
  flat      | "Flat"          | false
  flats     | "Flats"         | false
  room      | "Room"          | false
  town      | "Larkholt"      | false
}

fn expect_found(name: Str, written: Str) {
  key = key_of(name)
  is_found = parse(written, Set.of([key])).parts.has(Part { name: key, numbers: ["12"] })
  expect (written, is_found) == (written, true)
}

test "a street is found under any name that the records accept" {
  for first in Word.all {
    for second in Word.all {
      for third in Word.all {
        name = "{first.written} {second.written} {third.written}"
        if not is_one_name(name) { continue }
        expect_found(name, "12 {name}")
        expect_found(name, "Pike, No. 12, {name}, Larkholt")
        expect_found(name, "{name}, 12")
        if third.is_plain { expect_found(name, "{name} 12") }
      }
    }
  }
}

type Door = Int where 1 <= it <= 9

// The numbers that are read from `numbers`, which have to be the same on either side of the street.
fn numbers_read(numbers: Str) -> List<Text> {
  before = parts_of("{numbers} High St")
  expect (numbers, parts_of("High St {numbers}, Loamshire")) == (numbers, before + ["loamshire"])
  expect (numbers, before.size) == (numbers, 1)
  before[0].split('|').list().filter(it => it != "high street").map(it => "{it}")
}

test "a list has just its numbers, and a range all between, however they're joined" (
  low: Door,
  gap: Door,
) {
  high = low + gap
  for (start, end) in [("", ""), ("a", ""), ("", "b"), ("a", "½")] {
    (first, last) = ("{low}{start}", "{high}{end}")
    for joint in [" & ", " and ", " or ", " and/or ", ", ", ", or ", "/", " or No. "] {
      expect numbers_read("{first}{joint}{last}") == [key_of(first), key_of(last)]
    }

    var between: List<Text> = [key_of(first)]
    for number in low + 1..=high { between.push("{number}") }
    if end != "" { between.push(key_of(last)) }
    for joint in ["-", " – ", "—", " to ", " to No. "] {
      expect numbers_read("{first}{joint}{last}") == between
    }

    expect numbers_read("{last} to {first}") == between
  }
}

table FlatLabel | written: Str {
  figure        | "2"
  lettered      | "3a"
  letter        | "B"
  in_words      | "Four"
}

type FlatLabels = List<FlatLabel> where 2 <= it.size <= 4

// Each way to write these flats, so that they're sure to be flats.
fn flats_written(labels: [Text]) -> List<Text> {
  var written = List<Text>()
  for joint in [" & ", " and ", " or ", "/"] {
    for word in ["Flat", "Apt. No.", "Room", "Flats", "Apts.", "Apartments", "Rooms"] {
      written.push("{word} {labels.join(joint)}")
    }
  }

  (most, last) = (labels[..labels.size - 1].join(", "), labels[labels.size - 1])
  written + ["Flats {most} & {last}", "Rooms {most}, and {last}"]
}

test "an address reads the same with a list of flats as without it" (labels: FlatLabels) {
  for flats in flats_written(labels.map(it => "{it.written}")) {
    addresses: List<(Text, Text)> = [
      ("{flats}, High St", "High St"),
      ("{flats}, 12, High St", "12 High St"),
      ("({flats}) 10 & 12 High St", "10 & 12 High St"),
      ("{flats} 12 High St", "12 High St"),
      ("High St, {flats}", "High St"),
      ("12 High St, {flats}, Mill La", "12 High St, Mill La"),
      ("Rose Cottage, {flats}", "Rose Cottage"),
    ]
    for (written, plain) in addresses {
      expect (written, parts_of(written)) == (written, parts_of(plain))
    }
  }
}

test "a house's number isn't taken for one more flat" {
  expect parts_of("3 High St, Flat 2 & 4 Mill La") == ["3|high street", "4|mill lane"]
  expect parts_of(each("Flat 2/12 High St", "Flats 1-3, 12, High St")) == ["12|high street"]
  expect parts_of("Reading Room 6 & 7, High St") == ["reading room", "6|7|high street"]
}

table Dash       | written: Str {
  hyphen         | "-"
  true_hyphen    | "‐"
  non_breaking   | "‑"
  figure         | "‒"
  en             | "–"
  em             | "—"
  horizontal_bar | "―"
  two_em         | "⸺"
  minus          | "−"
}

table Gap   | written: Str {
  touching  | ""
  one_space | " "
  two       | "  "
  tab       | "\t"
  unbroken  | "\u{a0}"
}

table Prefix | written: Str {
  bare       | ""
  no         | "No. "
  tight      | "no."
  nos        | "Nos "
  in_full    | "Number "
  hash       | "#"
}

type Dashes = List<(Dash, Gap)> where 1 <= it.size <= 3

// All that stands between the two ends of a range.
data Link { gap: Gap, dashes: Dashes, prefix: Prefix }

fn Link.written(self) -> Text {
  dashes = @dashes.map(((dash, gap)) => "{dash.written}{gap.written}").join("")
  "{@gap.written}{dashes}{@prefix.written}"
}

// The numbers that an address gives to High Street, which has to be its only name.
fn doors_in(written: Str) -> Set<Text> {
  parts = parse(written, Set.of([key_of("High St")])).parts
  expect (written, parts.map(part => part.name).join("|")) == (written, "high street")
  Set.of(parts[0].numbers)
}

fn doors_from(low: Int, high: Int) -> List<Text> {
  List.filled_by(high - low + 1, at => "{low + at}")
}

test "dashes make a range of every house between, however they're written and wherever they are" (
  low: Door,
  gap: Door,
  prefix: Prefix,
  link: Link,
  other: Link,
) {
  (middle, high, to, on_to) = (low + gap, low + 2 * gap, link.written(), other.written())
  ranges: List<(Text, List<Text>)> = [
    ("{low}{to}{high}", doors_from(low, high)),
    ("{low}a{to}{high}b", ["{low}a", "{high}b"] + doors_from(low + 1, high)),
    ("{low + 100}{to}{high + 100}", doors_from(low + 100, high + 100)),
    ("{high + 20}{to}{low + 20}", doors_from(low + 20, high + 20)),
    ("{low}{to}{middle}{on_to}{high}", doors_from(low, high)),
    ("{low} to {middle}{to}{high}", doors_from(low, high)),
    ("{low}{to}{middle} to {high}", doors_from(low, high)),
    ("{low}{to}{high} & 40{on_to}42", doors_from(low, high) + doors_from(40, 42)),
  ]
  for (numbers, doors) in ranges {
    range = "{prefix.written}{numbers}"
    for written in [
      "{range} High St",
      "High St {range}",
      "{range}{on_to}High St",
      "High St{on_to}{range}",
      "Flat 2, {range}, High St",
    ] {
      expect (written, doors_in(written)) == (written, Set.of(doors))
    }
  }
}

test "a range's end may leave out its first figures, unless it has its own “No.”" (link: Link) {
  written = "112{link.written()}14 High St"
  meant = if link.prefix is :bare | :hash { doors_from(112, 114) } else { doors_from(14, 112) }
  expect (written, doors_in(written)) == (written, Set.of(meant))
}

test "no range runs from a flat to a house that has its own “No.”" (link: Link, door: Door) {
  to = Link { ..link, prefix: :no }.written()
  for flats in ["Flat 2", "Apt. No. 2", "Room 2a", "Flat 1 & 2", "Flats 1, 2 & 3"] {
    expect (flats, to, doors_in("{flats}{to}{door} High St")) == (flats, to, Set.of(["{door}"]))
    expect (flats, to, doors_in("{flats}{to}{door}{to}12 High St"))
      == (flats, to, Set.of(doors_from(door, 12)))
  }
}

test "a range may go on from another" {
  written = each("3-5 to 7 High St", "3 to 5-7 High St", "3-5-7 High St", "3 to 5 to 7 High St")
  expect doors_in(written) == Set.of(doors_from(3, 7))
}
