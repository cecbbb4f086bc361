// Reads a written address into numbers and names that can be compared. The reading is only ever a
// by-product, and is never stored in place of what was written.
import text_search

// A name, with the numbers that were written for it.
pub data Part { name: Text, numbers: List<Text> = [] }

// "J. Pike, 3 High St. & 4 Mill La." has three parts: "j pike", "high street" with the number "3",
// and "mill lane" with "4". `hedges` has the names, such as "next door to", that come before a
// number and have a word for nearby. `has_ignored_number` is for a number that belongs to no name,
// as in "Albert Terrace 7" if that street isn't recorded. A flat's doesn't count.
pub data Address {
  parts: List<Part>,
  has_question_mark: Bool,
  hedges: List<Text>,
  has_ignored_number: Bool,
}

// A run of numbers, or of other words, and the mark that comes after it.
data Phrase { words: List<Text>, mark: Mark? = none }
type Mark = comma | semicolon

// The town's own name is dropped, since it may follow a street's without a comma.
pub const town_name = "Larkholt"

// A number belongs to the name that follows it. But in "High Street 12, Loamshire" it belongs to
// the street before it, which takes the keys of the recorded `streets` to tell.
pub fn parse(written: Str, streets: Set<Text>) -> Address {
  claim if written.has('?') { result.has_question_mark }

  var parts = List<Part>(), waiting = List<Text>(), follows_bare_street = false
  for phrase in phrases_of(written) {
    if phrase.is_name() {
      part = Part { name: phrase.text(), numbers: replace(edit waiting, []) }
      follows_bare_street = streets.has(part.name) and not part.is_numbered()
      parts.push(part)
    } else if follows_bare_street and phrase.mark is some(mark) {
      parts[parts.size - 1].numbers.append(phrase.numbers())
      follows_bare_street = mark == :comma  // The list may go on, as in "High Street 10, 12".
    } else {
      waiting.append(phrase.numbers())
    }
  }

  // Any numbers that are still waiting belong to no name.
  Address {
    parts,
    has_question_mark: written.has('?') or written.contains("？"),
    // Few addresses have such a word, so the rest are spared a second reading.
    hedges: if parts.any(part => says_nearby(part.name)) { hedges_in(written) } else { [] },
    has_ignored_number: not waiting.is_empty(),
  }
}

const nearby_words: List<Text> = [
  "opposite", "opp", "near", "nr", "next", "beside", "behind", "adjoining",
]

fn is_in_a_word(byte: u8) -> Bool { byte is 'a'..='z' | '0'..='9' }

// Any mark ends a word here, even one that a name keeps, as in "behind!".
pub fn says_nearby(name: Str) -> Bool {
  spaced = name.bytes.map(byte => if is_in_a_word(byte) { byte } else { ' ' })
  spaced.utf8_lossy().words().list().any(word => nearby_words.has(word))
}

// This looks for the last number in the text, since the parts leave out some, such as a flat's.
fn hedges_in(written: Str) -> List<Text> {
  text = simplify(written)
  for at in reverse 1..text.size {
    if text[at].is_digit() and not is_in_a_word(text[at - 1]) {
      names = phrases_of(text.first_bytes(at + 1)).map(phrase => phrase.text())
      return names.filter(name => says_nearby(name))
    }
  }

  []
}

pub fn Part.is_numbered(self) -> Bool { not @numbers.is_empty() }

pub fn Address.has_name(self, name: Str) -> Bool {
  for part in @parts {
    if part.name == name { return true }
  }

  false
}

// Returns the form in which the name of a street or a house, or a number, is compared.
pub fn key_of(name: Str) -> Text { phrases_of(name).map(phrase => phrase.text()).join(" ") }

// Whether this would be read as one name, and as the same one after a number. A street or a house
// can't be found by any other kind.
pub fn is_one_name(name: Str) -> Bool {
  phrases_of(name) is [only] and only.is_name() and key_of("1 {name}") == "1 {only.text()}"
}

// Whether this would be read as one house number, such as 12 or 12a.
pub fn is_one_number(number: Str) -> Bool {
  phrases_of(number) is [only] and not only.is_name() and only.numbers() == [only.text()]
}

// Splits an address at its marks, and wherever numbers meet words. No phrase is empty, and the end
// counts as a semicolon.
fn phrases_of(written: Str) -> List<Phrase> {
  var phrases = List<Phrase>()
  for clause in simplify(written).split(';') {
    for words in stretches_of(clause) {
      for at, word in words {
        if at == 0 or is_number(word) != is_number(words[at - 1]) {
          phrases.push(Phrase { words: [] })
        }

        phrases[phrases.size - 1].words.push(word)
      }

      if not words.is_empty() { phrases[phrases.size - 1].mark = :comma }
    }

    if not phrases.is_empty() { phrases[phrases.size - 1].mark = :semicolon }
  }

  phrases
}

fn Phrase.is_name(self) -> Bool { not is_number(@words[0]) }

fn Phrase.text(self) -> Text { @words.join(" ") }

fn Phrase.numbers(self) -> List<Text> { @words.flat_map(word => numbers_in(word)) }

fn simplify(written: Str) -> Text {
  var text: Text = written

  // "12 1/2" is one house, but "Nos. 1/2" are two.
  for digit in 0..=9 { text = text.replace("{digit} 1/2", "{digit}½") }
  text = text_search.fold(text.replace("½", "half"))
  for mark in ["'", "’", "‘", "\"", "“", "”", "[", "]"] { text = text.replace(mark, "") }
  for mark in [".", "#", "?", "\u{a0}"] { text = text.replace(mark, " ") }
  for mark in ["&", "/"] { text = text.replace(mark, " and ") }
  for mark in [":", "(", ")", "\n"] { text = text.replace(mark, ",") }

  // Folding has made hyphens of the usual dashes.
  for mark in ["―", "⸺", "⸻"] { text = text.replace(mark, "-") }
  text.replace(" -", "-").replace("- ", "-")
}

// Returns the words between each of a clause's commas that could be a name or a house's number.
fn stretches_of(clause: Str) -> List<List<Text>> {
  var stretches = List<List<Text>>(), is_listing_flats = false
  for stretch in clause.split(',') {
    var words = words_of(stretch)

    // "Flats 1, 2 & 3" goes on past its commas, as far as its "&".
    if is_listing_flats {
      if words is [only] and is_flat_label(only) { continue }
      words.remove_range(0, joined_labels(words))
    }

    is_listing_flats = words is [word, label]
      and plural_flats.has(word)
      and is_flat_label(label)
      and range_in(label) is none

    drop_joined_flats(edit words)
    words.retain(word => word != "and")
    drop_flat(edit words)
    if words.last() == town_name.lower_ascii() { _ = words.pop() }
    stretches.push(join_dashed(words).filter(word => word != "the"))
  }

  stretches
}

// One of these words stands for the dashes between two numbers, with any "No." that follows them.
// It's kept until the flats have been dropped, since "Flat 2 - No. 7" isn't a range.
const dash_alone = "-"
const dash_and_no = "#"

fn is_dash(word: Str) -> Bool { word == dash_alone or word == dash_and_no }

fn words_of(stretch: Str) -> List<Text> {
  var words = List<Text>(), link: Text? = none
  for word in stretch.words() {
    pieces: List<Str> = if range_in(word) is none { word.split('-').list() } else { [word] }
    for at, piece in pieces {
      if at > 0 { link = dash_alone }
      if piece is "no" | "nos" | "number" {
        if link is not none { link = dash_and_no }
      } else if piece != "" {
        if link.take() is some(between)
            and words.last() is some(before)
            and is_number(before)
            and is_number(piece) {
          words.push(between)
        }

        words.push(spelled_out(piece))
      }
    }
  }

  join_ranges(words)
}

// Makes a range of "3--7" or "3-No. 7". Either side may be a range already, as in "3-5-7".
fn join_dashed(words: [Text]) -> List<Text> {
  var joined = List<Text>()
  for word in words {
    if joined is [.., before, link]
        and is_dash(link)
        and (range_in(before)?.1 else house_number_in(before)) is some(from)
        and house_number_in(word.cut('-').0) is some(to) {
      // A number that has its own "No." isn't short for another, as the 14 of 112-14 is.
      is_reversed = link == dash_and_no and to < from
      range = if is_reversed { "{to.text()}-{from.text()}" } else { "{from.text()}-{to.text()}" }
      joined.truncate(joined.size - (if before.has('-') { 1 } else { 2 }))
      joined.push(range)
      if word.has('-') { joined.push(word) }
    } else {
      joined.push(word)
    }
  }

  joined.retain(word => not is_dash(word))
  joined
}

// Makes "3 to 7" one word. Its lower end goes first, so that "13 to 7" isn't taken for 13-17.
fn join_ranges(words: [Text]) -> List<Text> {
  var joined = List<Text>()
  for word in words {
    if joined is [.., before, "to"]
        and house_number_in(before) is some(from)
        and house_number_in(word) is some(to) {
      range = if from <= to { "{before}-{word}" } else { "{word}-{before}" }
      joined.truncate(joined.size - 2)
      joined.push(range)
    } else if joined is [.., before, "to"]
        and is_number(before)
        and is_number(word)
        and (before.has('-') or word.has('-')) {
      // Beside another range, as in "3-5 to 7", it's left for `join_dashed`.
      joined[joined.size - 1] = dash_and_no
      joined.push(word)
    } else {
      joined.push(word)
    }
  }

  joined
}

// "Room" and the plurals count only at the start, since they may end a house's name, as in "Market
// Flats 16".
const flats_anywhere: List<Text> = ["flat", "apartment", "apt"]
const single_flats: List<Text> = flats_anywhere + ["room"]
const plural_flats: List<Text> = ["flats", "apartments", "apts", "rooms"]

// A flat's number isn't the house's.
fn drop_flat(edit words: List<Text>) {
  if words is [word, label, ..] and single_flats.has(word) and is_flat_label(label) {
    words.remove_range(0, 2)
  } else if words is [word, _, ..] and plural_flats.has(word) and words[1..].all(is_flat_label) {
    words.clear()
  }

  if words is [.., word, last] and flats_anywhere.has(word) and is_number(last) {
    words.truncate(words.size - 2)
  }
}

// Drops "Flat 2 & 3" or "Flats 2 & 3", wherever one such flat would be dropped.
fn drop_joined_flats(edit words: List<Text>) {
  at = words.find_last_where(word => single_flats.has(word) or plural_flats.has(word)) else return
  count = joined_labels(words[at + 1..])
  if count == 0 or words[at + 1] == "and" { return }

  end = at + 1 + count
  if at == 0 or (flats_anywhere.has(words[at]) and end == words.size) {
    words.remove_range(at, end)
  }
}

// Counts the words at the start that join flats, as "2 & 3" does. There are none if a name comes
// next, since in "Flat 2 & 4 Mill Lane" the 4 is a house.
fn joined_labels(words: [Text]) -> Int {
  var count = 0
  for at, word in words {
    if word == "and" { continue }
    if not is_flat_label(word) or (at > 0 and words[at - 1] != "and") { break }
    count = at + 1
  }

  is_before_name = words.get(count) is some(next) and not (is_number(next) or is_dash(next))
  if words[..count].has("and") and not is_before_name { count } else { 0 }
}

const small_numbers: List<Text> = [
  "one", "two", "three", "four", "five", "six", "seven", "eight", "nine", "ten", "eleven", "twelve",
]

// "Flat 2", "Flat B" and "Flat Two" are flats, but "Flat Iron Row" is a street.
fn is_flat_label(word: Str) -> Bool {
  word.size == 1 or word.bytes.any(byte => byte.is_digit()) or small_numbers.has(word)
}

// "St" is short for both Street and Saint, so the two have to compare as one word. "3 or 5" could
// mean the same houses as "3 and 5".
fn spelled_out(word: Str) -> Text {
  match word {
    "st" | "str" | "saint" => "street"
    "rd" => "road"
    "ln" | "la" => "lane"
    "wk" => "walk"
    "pl" => "place"
    "sq" => "square"
    "ter" | "terr" => "terrace"
    "av" | "ave" => "avenue"
    "stn" => "station"
    "cott" => "cottage"
    "ho" => "house"
    "or" => "and"
    else => word
  }
}

fn is_number(word: Str) -> Bool { word.bytes.first() is some('0'..='9') }

// A house's number in its two parts, such as the 12 and the "a" of 12a.
data HouseNumber { whole: u16, suffix: Text }
HouseNumber is Ordered

fn HouseNumber.text(self) -> Text { "{@whole}{@suffix}" }

fn house_number_in(word: Str) -> HouseNumber? {
  suffix_at = word.bytes.find_where(byte => not byte.is_digit()) else word.size
  digits = word.first_bytes(suffix_at)
  suffix = try word.strip_prefix(digits)
  if not (suffix is "" | "half" or suffix.bytes is ['a'..='z']) { return none }
  HouseNumber { whole: try u16.of(try digits.to_int()), suffix }
}

// A range such as 12-16 takes in every whole number between, as it doesn't say how the street ran.
fn numbers_in(word: Str) -> List<Text> {
  (low, high) = range_in(word) else return [word]
  var numbers: List<Text> = [low.text()]
  for whole in Int(low.whole) + 1..=Int(high.whole) { numbers.push("{whole}") }
  if not high.suffix.is_empty() { numbers.push(high.text()) }
  numbers
}

// Returns a range's lower end, and then its higher.
fn range_in(word: Str) -> (HouseNumber, HouseNumber)? {
  (start, some(end)) = word.cut('-') else return none
  from = try house_number_in(start)
  short = try house_number_in(end)

  // The end may leave out the digits that it shares with the start, as in 112-14.
  missing = (start.size - from.suffix.size) - (end.size - short.suffix.size)
  to = try house_number_in("{start.first_bytes(max(0, missing))}{end}")
  if from <= to { (from, to) } else { (to, from) }
}
