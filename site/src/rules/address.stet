// Reads a written address into numbers and names that can be compared. The reading is only ever a
// by-product, and is never stored in place of what was written.
import text_search

// "J. Pike, baker, No. 12, High St." has the number "12", and the names "j pike", "baker" and
// "high street". The records say later which of the names are streets or houses.
pub data Address { numbers: List<Text> = [], names: List<Text> = [] }

// The town's own name is dropped, since it may follow a street's without a comma.
pub const town_name = "Larkholt"

pub fn parse(written: Str) -> Address {
  var address = Address {}, waiting = List<Text>()
  for phrase in phrases_of(written) {
    if is_number(phrase[0]) {
      waiting.append(phrase.flat_map(word => numbers_in(word)))
      continue
    }

    // Numbers that come before a name count for more than any that are left at the end.
    if not waiting.is_empty() { address.numbers = replace(edit waiting, []) }
    address.names.push(phrase.join(" "))
  }

  if address.numbers.is_empty() { address.numbers = waiting }
  address
}

// Returns the form in which the name of a street or a house, or a number, is compared.
pub fn key_of(name: Str) -> Text { phrases_of(name).map(phrase => phrase.join(" ")).join(" ") }

// Whether this would be read as one name. A street or a house can't be found by any other kind.
pub fn is_one_name(name: Str) -> Bool { parse(name) == Address { names: [key_of(name)] } }

// Whether this would be read as one house number, such as 12 or 12a.
pub fn is_one_number(number: Str) -> Bool { parse(number) == Address { numbers: [key_of(number)] } }

// Splits an address at its commas, and wherever numbers meet words. No phrase is empty.
fn phrases_of(written: Str) -> List<List<Text>> {
  var phrases = List<List<Text>>()
  for part in simplify(written).split(',') {
    words = words_of(part)
    for at, word in words {
      if at == 0 or is_number(word) != is_number(words[at - 1]) { phrases.push([]) }
      phrases[phrases.size - 1].push(word)
    }
  }

  phrases
}

fn simplify(written: Str) -> Text {
  var text = text_search.fold(written.replace(" 1/2", "½").replace("½", "half"))
  for mark in ["'", "’", "‘", "\"", "“", "”", "[", "]"] { text = text.replace(mark, "") }
  for mark in [".", "#", "&", "/", "?", "\u{a0}"] { text = text.replace(mark, " ") }
  for mark in [";", ":", "(", ")", "—", "\n"] { text = text.replace(mark, ",") }
  text.replace("–", "-").replace(" -", "-").replace("- ", "-")
}

fn words_of(part: Str) -> List<Text> {
  var words = List<Text>()
  for word in part.words() {
    if range_in(word) is not none {
      words.push(word)
    } else {
      for piece in word.split('-') { words.push(spelled_out(piece)) }
    }
  }

  // A flat's number isn't the house's.
  if words is ["flat" | "room" | "apartment", _, ..] { words.remove_range(0, 2) }
  if words.last() == town_name.lower_ascii() { _ = words.pop() }
  words.filter(word => word is not "" | "the" | "and" | "no" | "nos" | "number")
}

// "St" is short for both Street and Saint, so the two have to compare as one word.
fn spelled_out(word: Str) -> Text {
  match word {
    "st" | "str" | "saint" => "street"
    "rd" => "road"
    "ln" | "la" => "lane"
    "wk" => "walk"
    "pl" => "place"
    "sq" => "square"
    "ter" | "terr" => "terrace"
    "av" | "ave" => "avenue"
    "stn" => "station"
    "cott" => "cottage"
    "ho" => "house"
    else => word
  }
}

fn is_number(word: Str) -> Bool { word.bytes.first() is some('0'..='9') }

// A range such as 12-16 takes in every number between, as it doesn't say how the street ran.
fn numbers_in(word: Str) -> List<Text> {
  (low, high) = range_in(word) else return [word]
  List.filled_by(high - low + 1, step => "{low + step}")
}

fn range_in(word: Str) -> (Int, Int)? {
  (start, some(end)) = word.cut('-') else return none
  from = try u16.of(try start.to_int())

  // The end may leave out the digits that it shares with the start, as in 112-14.
  shared = start.first_bytes(max(0, start.size - end.size))
  to = try u16.of(try "{shared}{end}".to_int())
  (Int(min(from, to)), Int(max(from, to)))
}
