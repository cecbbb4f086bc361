import ./address { key_of, parse, parts_of }

type Door = Int where 1 <= it <= 9

// The numbers that are read from `numbers`, which have to be the same on either side of the street.
fn numbers_read(numbers: Str) -> List<Text> {
  before = parts_of("{numbers} High St")
  expect (numbers, parts_of("High St {numbers}, Loamshire")) == (numbers, before + ["loamshire"])
  expect (numbers, before.size) == (numbers, 1)
  before[0].split('|').list().filter(it => it != "high street").map(it => "{it}")
}

test "a list has just its numbers, and a range all between, however they're joined" (
  low: Door,
  gap: Door,
) {
  high = low + gap
  for (start, end) in [("", ""), ("a", ""), ("", "b"), ("a", "½")] {
    (first, last) = ("{low}{start}", "{high}{end}")
    for joint in [" & ", " and ", " or ", " and/or ", ", ", ", or ", "/", " or No. "] {
      expect numbers_read("{first}{joint}{last}") == [key_of(first), key_of(last)]
    }

    var between: List<Text> = [key_of(first)]
    for number in low + 1..=high { between.push("{number}") }
    if end != "" { between.push(key_of(last)) }
    for joint in ["-", " – ", "—", " to ", " to No. "] {
      expect numbers_read("{first}{joint}{last}") == between
    }

    expect numbers_read("{last} to {first}") == between
  }
}

table Dash       | written: Str {
  hyphen         | "-"
  true_hyphen    | "‐"
  non_breaking   | "‑"
  figure         | "‒"
  en             | "–"
  em             | "—"
  horizontal_bar | "―"
  two_em         | "⸺"
  minus          | "−"
}

table Gap   | written: Str {
  touching  | ""
  one_space | " "
  two       | "  "
  tab       | "\t"
  unbroken  | "\u{a0}"
}

table Prefix | written: Str {
  bare       | ""
  no         | "No. "
  tight      | "no."
  nos        | "Nos "
  in_full    | "Number "
  hash       | "#"
}

type Dashes = List<(Dash, Gap)> where 1 <= it.size <= 3

// All that stands between the two ends of a range.
data Joint { gap: Gap, dashes: Dashes, prefix: Prefix }

fn Joint.written(self) -> Text {
  dashes = @dashes.map(((dash, gap)) => "{dash.written}{gap.written}").join("")
  "{@gap.written}{dashes}{@prefix.written}"
}

// The numbers that an address gives to High Street, which has to be its only name.
fn doors_in(written: Str) -> Set<Text> {
  parts = parse(written, Set.of([key_of("High St")])).parts
  expect (written, parts.map(part => part.name).join("|")) == (written, "high street")
  Set.of(parts[0].numbers)
}

fn doors_from(low: Int, high: Int) -> List<Text> {
  List.filled_by(high - low + 1, at => "{low + at}")
}

test "dashes make a range of every house between, however they're written and wherever they are" (
  low: Door,
  gap: Door,
  prefix: Prefix,
  joint: Joint,
  other: Joint,
) {
  (middle, high, to, on_to) = (low + gap, low + 2 * gap, joint.written(), other.written())
  ranges: List<(Text, List<Text>)> = [
    ("{low}{to}{high}", doors_from(low, high)),
    ("{low}a{to}{high}b", ["{low}a", "{high}b"] + doors_from(low + 1, high)),
    ("{low + 100}{to}{high + 100}", doors_from(low + 100, high + 100)),
    ("{high + 20}{to}{low + 20}", doors_from(low + 20, high + 20)),
    ("{low}{to}{middle}{on_to}{high}", doors_from(low, high)),
    ("{low} to {middle}{to}{high}", doors_from(low, high)),
    ("{low}{to}{middle} to {high}", doors_from(low, high)),
    ("{low}{to}{high} & 40{on_to}42", doors_from(low, high) + doors_from(40, 42)),
  ]
  for (numbers, doors) in ranges {
    range = "{prefix.written}{numbers}"
    for written in [
      "{range} High St",
      "High St {range}",
      "{range}{on_to}High St",
      "High St{on_to}{range}",
      "Flat 2, {range}, High St",
    ] {
      expect (written, doors_in(written)) == (written, Set.of(doors))
    }
  }
}

test "a range's end may leave out its first figures, unless it has its own “No.”" (joint: Joint) {
  written = "112{joint.written()}14 High St"
  meant = if joint.prefix is :bare | :hash { doors_from(112, 114) } else { doors_from(14, 112) }
  expect (written, doors_in(written)) == (written, Set.of(meant))
}

test "no range runs from a flat to a house that has its own “No.”" (joint: Joint, door: Door) {
  to = Joint { ..joint, prefix: :no }.written()
  for flats in ["Flat 2", "Apt. No. 2", "Room 2a", "Flat 1 & 2", "Flats 1, 2 & 3"] {
    expect (flats, to, doors_in("{flats}{to}{door} High St")) == (flats, to, Set.of(["{door}"]))
    expect (flats, to, doors_in("{flats}{to}{door}{to}12 High St"))
      == (flats, to, Set.of(doors_from(door, 12)))
  }
}

test "a range may go on from another" {
  written = each("3-5 to 7 High St", "3 to 5-7 High St", "3-5-7 High St", "3 to 5 to 7 High St")
  expect doors_in(written) == Set.of(doors_from(3, 7))
}
