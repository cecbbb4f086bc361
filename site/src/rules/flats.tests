import ./address { is_one_name, key_of, parts_of }

test "a flat's number is ignored, wherever it's written" {
  written = each(
    "Flat No. 2, 12 High Street",
    "Flats 2 and 3, 12 High Street",
    "Rooms 1-3, 12 High Street",
    "Apt. 2, 12 High Street",
    "Flat 2 12 High Street",
    "12 High Street Flat 2",
    "High Street, Flat No. 2, No. 12",
  )
  expect parts_of(written) == ["12|high street"]
  expect parts_of("High Street, Flat No. 2") == ["high street"]
  expect parts_of("3 High st. & Flat 2, 4 Mill la") == ["3|high street", "4|mill lane"]
}

test "a house's name or number isn't taken for a flat's" {
  expect parts_of("Reading Room 6, High St") == ["reading room", "6|high street"]
  expect parts_of("Market Flats 16, High St") == ["market flats", "16|high street"]
  expect parts_of("The Flat 12 High St") == ["flat", "12|high street"]
}

test "a flat may have a letter, or a number in words" {
  flat = each("Flat B", "Flat B2", "Flat 2a", "Room Two", "Apartment Twelve")
  expect parts_of("{flat}, 12 High Street") == ["12|high street"]
  expect parts_of("Rose Cottage, {flat}") == ["rose cottage"]
}

test "a name that begins like a flat keeps its words" {
  expect parts_of(each("12 Flat Iron Row", "No. 12, Flat Iron Row")) == ["12|flat iron row"]
  expect key_of("Flat Iron Lane") != key_of("Flat Holm Lane")
  expect is_one_name("Flat Lane") and not is_one_name("Flat A Row")
}

table FlatLabel | written: Str {
  figure        | "2"
  lettered      | "3a"
  letter        | "B"
  in_words      | "Four"
}

type FlatLabels = List<FlatLabel> where 2 <= it.size <= 4

// Each way to write these flats, so that they're sure to be flats.
fn flats_written(labels: [Text]) -> List<Text> {
  var written = List<Text>()
  for joint in [" & ", " and ", " or ", "/"] {
    for word in ["Flat", "Apt. No.", "Room", "Flats", "Apts.", "Apartments", "Rooms"] {
      written.push("{word} {labels.join(joint)}")
    }
  }

  (most, last) = (labels[..labels.size - 1].join(", "), labels[labels.size - 1])
  written + ["Flats {most} & {last}", "Rooms {most}, and {last}"]
}

test "an address reads the same with a list of flats as without it" (labels: FlatLabels) {
  for flats in flats_written(labels.map(it => "{it.written}")) {
    addresses: List<(Text, Text)> = [
      ("{flats}, High St", "High St"),
      ("{flats}, 12, High St", "12 High St"),
      ("({flats}) 10 & 12 High St", "10 & 12 High St"),
      ("{flats} 12 High St", "12 High St"),
      ("High St, {flats}", "High St"),
      ("12 High St, {flats}, Mill La", "12 High St, Mill La"),
      ("Rose Cottage, {flats}", "Rose Cottage"),
    ]
    for (written, plain) in addresses {
      expect (written, parts_of(written)) == (written, parts_of(plain))
    }
  }
}

test "a house's number isn't taken for one more flat" {
  expect parts_of("3 High St, Flat 2 & 4 Mill La") == ["3|high street", "4|mill lane"]
  expect parts_of(each("Flat 2/12 High St", "Flats 1-3, 12, High St")) == ["12|high street"]
  expect parts_of("Reading Room 6 & 7, High St") == ["reading room", "6|7|high street"]
}
