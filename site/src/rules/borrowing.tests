fn wording_after(above: Str, address: Str) -> Text {
  full_wording(address, Borrowed { repeated: repeated_from(above, address) })
}

test "a ditto is do or ditto, in any case, with or without a full stop" {
  ditto = each("do", "do.", "Do.", "DO", "ditto", "Ditto.", "DITTO")
  expect wording_after("4  High st.", ditto) == "4  High st."
  expect wording_after("4  High st.", "11 {ditto}") == "11 High st."
}

test wording_after {
  // The words after the last number, however that's written.
  "2 Albert Terrace, Station rd", "3 do" => "3 Albert Terrace, Station rd"
  "3 High st. & 4 Mill la", "5 do."      => "5 Mill la"
  "Flat 2, 7 High st", "9 do."           => "9 High st"
  "No.7, High st", "No. 9, do."          => "No. 9, High st"
  "7,High st", "9,do."                   => "9,High st"
  "12a High st", "14 do."                => "14 High st"
  "12-14 High st", "16 & 18 do."         => "16 & 18 High st"
  "12½ High st", "14 do."                => "14 High st"
  "7\u{a0}High st", "9\u{a0}do."         => "9\u{a0}High st"
  "7 H1gh st", "9 do."                   => "9 H1gh st"
  "7 High st", "Rose Cottage, do."       => "Rose Cottage, High st"

  // A doubt about the number stays with the number, and one about the street with the street.
  "2? High st", "do."                    => "2? High st"
  "2? High st", "4 do."                  => "4 High st"
  "2 High st?", "4 do."                  => "4 High st?"
  "2 High st", "4? do."                  => "4? High st"

  // There's nothing to repeat.
  "", "do."                              => "do."
  "The Vicarage", "2 do."                => "2 do."
  "7", "9 do."                           => "9 do."
  "High Street 7", "9 do."               => "9 do."
  "2 do.", "3 ditto"                     => "3 ditto"
  "do.", "ditto"                         => "ditto"

  // There's no ditto.
  "7 High st", "The Lido"                => "The Lido"
  "7 High st", "do. (rear)"              => "do. (rear)"
  "7 High st", "9 do.."                  => "9 do.."
  "7 High st", "9 do,"                   => "9 do,"
}

test "a heading comes after a comma, once the ditto is filled in" {
  expect full_wording("7", Borrowed { heading: "HIGH STREET" }) == "7, HIGH STREET"
  expect full_wording("3 do", Borrowed { repeated: "Albert Terrace", heading: "Station rd" })
    == "3 Albert Terrace, Station rd"
}

test "a ditto only ever repeats the end of the address above" (start: Text, end: Text) {
  above = "{start}{each("", "7", " 7a", "7½")}{end}"
  repeated = repeated_from(above, each("do.", "9 do."))
  expect unicode.trim(above).ends_with(unicode.trim(repeated))
}
