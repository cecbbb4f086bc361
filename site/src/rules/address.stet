// Reads a written address into numbers and names that can be compared. The reading is only ever a
// by-product, and is never stored in place of what was written.
import text_search
import ./flats
import ./ranges
import ./word { Word, is_number, words_in }

// A name, with the numbers that were written for it.
pub data Part { name: Text, numbers: List<Text> = [] }

// "J. Pike, 3 High St. & 4 Mill La." has three parts: "j pike", "high street" with the number "3",
// and "mill lane" with "4". `hedges` has the names, such as "next door to", that come before a
// number and have a word for nearby. `has_ignored_number` is for a number that belongs to no name,
// as in "Albert Terrace 7" if that street isn't recorded. A flat's doesn't count.
pub data Address {
  parts: List<Part>,
  has_question_mark: Bool,
  hedges: List<Text>,
  has_ignored_number: Bool,
}

// A run of numbers, or of other words, and any punctuation that comes after it.
data Phrase { is_name: Bool, words: List<Text> = [], ending: Punctuation? = none }
type Punctuation = comma | semicolon

// The town's own name is dropped, since it may follow a street's without a comma.
pub const town_name = "Larkholt"

// A number belongs to the name that follows it. But in "High Street 12, Loamshire" it belongs to
// the street before it, which takes the keys of the recorded `streets` to tell.
pub fn parse(written: Str, streets: Set<Text>) -> Address {
  claim if written.has('?') { result.has_question_mark }

  // Recording a decision reads addresses, so directory_proofs.stet needs the reading to return.
  claim never panics
  claim terminates

  var parts = List<Part>(), waiting = List<Text>(), follows_bare_street = false
  for phrase in phrases_of(written) {
    if phrase.is_name {
      part = Part { name: phrase.text(), numbers: replace(edit waiting, []) }
      follows_bare_street = streets.has(part.name) and not part.is_numbered()
      parts.push(part)
    } else if follows_bare_street and phrase.ending is some(ending) {
      parts[parts.size - 1].numbers.append(phrase.numbers())
      follows_bare_street = ending == :comma  // The list may go on, as in "High Street 10, 12".
    } else {
      waiting.append(phrase.numbers())
    }
  }

  // Any numbers that are still waiting belong to no name.
  Address {
    parts,
    has_question_mark: written.has('?') or written.contains("？"),
    // Few addresses have such a word, so the rest are spared a second reading.
    hedges: if parts.any(part => says_nearby(part.name)) { hedges_in(written) } else { [] },
    has_ignored_number: not waiting.is_empty(),
  }
}

const nearby_words: List<Text> = [
  "opposite", "opp", "near", "nr", "next", "beside", "behind", "adjoining",
]

fn is_in_a_word(byte: u8) -> Bool { byte is 'a'..='z' | '0'..='9' }

// Any punctuation ends a word here, even one that a name keeps, as in "behind!".
pub fn says_nearby(name: Str) -> Bool {
  spaced = name.bytes.map(byte => if is_in_a_word(byte) { byte } else { ' ' })
  spaced.utf8_lossy().words().list().any(word => nearby_words.has(word))
}

// This looks for the last number in the text, since the parts leave out some, such as a flat's.
fn hedges_in(written: Str) -> List<Text> {
  text = simplify(written)
  for at in reverse 1..text.size {
    if text[at].is_digit() and not is_in_a_word(text[at - 1]) {
      names = phrases_of(text.first_bytes(at + 1)).map(phrase => phrase.text())
      return names.filter(name => says_nearby(name))
    }
  }

  []
}

pub fn Part.is_numbered(self) -> Bool { not @numbers.is_empty() }

pub fn Address.has_name(self, name: Str) -> Bool {
  for part in @parts {
    if part.name == name { return true }
  }

  false
}

// Returns the form in which the name of a street or a house, or a number, is compared.
pub fn key_of(name: Str) -> Text { phrases_of(name).map(phrase => phrase.text()).join(" ") }

// Whether this would be read as one name, and as the same one after a number. A street or a house
// can't be found by any other kind.
pub fn is_one_name(name: Str) -> Bool {
  phrases_of(name) is [only] and only.is_name and key_of("1 {name}") == "1 {only.text()}"
}

// Whether this would be read as one house number, such as 12 or 12a.
pub fn is_one_number(number: Str) -> Bool {
  phrases_of(number) is [only] and not only.is_name and only.numbers() == [only.text()]
}

// Splits an address at its punctuation, and wherever numbers meet words. No phrase is empty, and
// the end counts as a semicolon.
fn phrases_of(written: Str) -> List<Phrase> {
  var phrases = List<Phrase>()
  for clause in simplify(written).split(';') {
    for words in stretches_of(clause) {
      for at, word in words {
        if at == 0 or is_number(word) != is_number(words[at - 1]) {
          phrases.push(Phrase { is_name: not is_number(word) })
        }

        phrases[phrases.size - 1].words.push(word)
      }

      if not words.is_empty() { phrases[phrases.size - 1].ending = :comma }
    }

    if not phrases.is_empty() { phrases[phrases.size - 1].ending = :semicolon }
  }

  phrases
}

fn Phrase.text(self) -> Text { @words.join(" ") }

fn Phrase.numbers(self) -> List<Text> { @words.flat_map(word => ranges.numbers_in(word)) }

fn simplify(written: Str) -> Text {
  var text: Text = written

  // "12 1/2" is one house, but "Nos. 1/2" are two.
  for digit in 0..=9 { text = text.replace("{digit} 1/2", "{digit}½") }
  text = text_search.fold(text.replace("½", "half"))
  for sign in ["'", "’", "‘", "\"", "“", "”", "[", "]"] { text = text.replace(sign, "") }
  for sign in [".", "#", "?", "\u{a0}"] { text = text.replace(sign, " ") }
  for sign in ["&", "/"] { text = text.replace(sign, " and ") }
  for sign in [":", "(", ")", "\n"] { text = text.replace(sign, ",") }

  // Folding has made hyphens of the usual dashes.
  for sign in ["―", "⸺", "⸻"] { text = text.replace(sign, "-") }
  text.replace(" -", "-").replace("- ", "-")
}

// Returns the words between each of a clause's commas that could be a name or a house's number.
fn stretches_of(clause: Str) -> List<List<Text>> {
  var stretches = List<List<Word>>()
  for stretch in clause.split(',') { stretches.push(ranges.join_by_to(words_in(stretch))) }
  flats.drop_all(edit stretches)

  var kept = List<List<Text>>()
  for stretch in take stretches {
    var words = ranges.join_by_links(stretch)
    if words.last() == town_name.lower_ascii() { _ = words.pop() }
    words.retain(word => word != "the")
    kept.push(words)
  }

  kept
}
