test read_line {
  " \t\u{a0}"                       => :blank
  "  Quill, Josiah |  4  High st. " => :entry("Quill, Josiah", "4  High st.")
  "\u{a0}Quill\t4\u{a0}"            => :entry("Quill", "4")
  "Quill\t4 | 6"                    => :entry("Quill", "4 | 6")
  "Quill | 4\t6"                    => :entry("Quill", "4\t6")
  "Quill | see also:"               => :entry("Quill", "see also:")
  " Mill la. : "                    => :heading("Mill la.")
  " : "                             => :heading("")
  "Pike Thos. baker, 3 High st"     => :problem(:undivided)
  "Pike: 3 High st"                 => :problem(:undivided)
  "| 5 High st"                     => :problem(:no_title)
  "\tPike | 3"                      => :problem(:no_title)
  "Marl, Jas. |"                    => :problem(:no_address)
  "HIGH STREET:\t"                  => :problem(:no_address)
}

fn wordings(lines: [Str]) -> List<Text> {
  entries = read(lines.join("\r\n"), Set()).filter_map(content => content.entry())
  entries.map(it => borrowing.full_wording(it.address, it.borrowed))
}

test "a heading lasts until the next, and a ditto neither repeats one nor reaches past one" {
  expect wordings(["High st:", "A | 7", "", "B | do.", "C | 9 do.", "Mill la:", "D | do."])
    == ["7, High st", "7, High st", "9 do., High st", "do., Mill la"]
  expect wordings(["High st:", "A | 7", ":", "B | do.", "C | 9"]) == ["7, High st", "do.", "9"]
}

test "an entry that's already entered still counts as the one above" {
  entered = Set.of([PageEntry { title: "B", address: "4 Mill la" }])
  contents = read("A | 7 High st\nB | 4 Mill la\nC | do.\nA | 7 High st\nC | do.", entered)
  expect new_entries(contents).map(it => "{it.title} {it.borrowed.repeated}")
    == ["A ", "C 4 Mill la", "C 7 High st"]
}

// A slow model, written from the rules. It works on lists of words, and looks back from each line.
type Word = seven | nine_a | high | street | do_short | ditto
type Words = List<Word> where 1 <= it.size <= 3
type Drawn = blank | problem | colon | heading(Bool) | entry(title: Bool, address: Words)

table spelling(word: Word) -> Str {
  :seven    => "7"
  :nine_a   => "9a,"
  :high     => "High"
  :street   => "st."
  :do_short => "do."
  :ditto    => "Ditto"
}

fn spelled(words: [Word]) -> Text { words.map(word => spelling(word)).join(" ") }

fn model_repeated(page: [Drawn], at: Int, own: [Word]) -> List<Word> {
  if own.last() is not some(:do_short | :ditto) { return [] }
  before = page[..at].find_last_where(it => it is not :blank | :problem) else return []
  :entry(_, written) = page[before] else return []
  passed_on = model_repeated(page, before, written)
  above: List<Word> = if passed_on.is_empty() {
    written
  } else {
    written[..written.size - 1] + passed_on
  }

  from = if own.size == 1 {
    0
  } else {
    (above.find_last_where(word => word is :seven | :nine_a) else return []) + 1
  }

  if above[from..] is [:do_short | :ditto] { [] } else { above[from..] }
}

fn model_entry(page: [Drawn], at: Int) -> PageEntry? {
  :entry(title, address) = page[at] else return none
  heading: Text = match page[..at].last_where(it => it is :colon | :heading(_)) {
    some(:heading(name)) => "{name} lane"
    else => ""
  }

  repeated = spelled(model_repeated(page, at, address))
  PageEntry {
    title: "{title}",
    address: spelled(address),
    borrowed: Borrowed { repeated, heading },
  }
}

test "a page is read as the model reads it" (page: List<Drawn>, known: u8) {
  divider = each("|", " \t")
  lines: List<Text> = page.map(line => match line {
    :blank => " "
    :problem => "7 High st."
    :colon => ":"
    :heading(name) => "{name} lane:"
    :entry(title, address) => "{title}{divider} {spelled(address)} "
  })

  var modelled = List<PageEntry?>()
  for at in 0..page.size { modelled.push(model_entry(page, at)) }
  entered = modelled.get(known) else none

  contents = read(lines.join("\n"), Set.of([entered].filter_map(it => it)))
  expect contents.map(content => content.entry()) == modelled
  for at, content in contents {
    expect (content is :problem(_)) == (page[at] == :problem)
    expect (content is :new_entry(_))
      == (modelled[at] is not none
        and modelled[at] != entered
        and not modelled[..at].has(modelled[at]))
  }
}
