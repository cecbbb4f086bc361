// Drops the flats from an address, since a flat's number isn't the house's.
import ./ranges
import ./word { Word, is_number }

// "Room" and the plurals count only at the start, since they may end a house's name, as in "Market
// Flats 16".
const flats_anywhere: List<Text> = ["flat", "apartment", "apt"]
const single_flats: List<Text> = flats_anywhere + ["room"]
const plural_flats: List<Text> = ["flats", "apartments", "apts", "rooms"]

// `stretches` has the words between each of a clause's commas. The longer ways to write flats go
// first, since each begins like a shorter one, which would leave its other numbers as houses.
pub fn drop_all(edit stretches: List<List<Word>>) {
  drop_rest_of_lists(edit stretches)
  for edit words in stretches {
    drop_joined(edit words)

    // An "&" has now done its job, and would only hide a flat, as in "& Flat 2".
    words.retain(word => word.text != "and")
    drop_first(edit words)
    drop_last(edit words)
  }
}

// "Flats 1, 2 & 3" goes on past its commas, as far as its "&". This leaves just the "Flats 1".
fn drop_rest_of_lists(edit stretches: List<List<Word>>) {
  var is_in_a_list = false
  for edit words in stretches {
    if is_in_a_list and words is [only] and is_label(only) {
      words.clear()
      continue
    }

    if is_in_a_list { words.remove_range(0, joined_labels(words)) }
    is_in_a_list = words is [word, label]
      and plural_flats.has(word.text)
      and is_label(label)
      and not ranges.is_range(label.text)
  }
}

// Drops "Flat 2 & 3" or "Flats 2 & 3", wherever one such flat would be dropped.
fn drop_joined(edit words: List<Word>) {
  at = words.find_last_where(word => single_flats.has(word.text) or plural_flats.has(word.text))
    else return
  count = joined_labels(words[at + 1..])
  if count == 0 or words[at + 1].text == "and" { return }

  end = at + 1 + count
  if at == 0 or (flats_anywhere.has(words[at].text) and end == words.size) {
    words.remove_range(at, end)
  }
}

// Drops the start of "Flat 2 12 High St", or the whole of "Flats 1-3".
fn drop_first(edit words: List<Word>) {
  [first, label, ..] = words else return
  if single_flats.has(first.text) and is_label(label) {
    words.remove_range(0, 2)
  } else if plural_flats.has(first.text) and words[1..].all(is_label) {
    words.clear()
  }
}

// Drops the end of "12 High St Flat 2".
fn drop_last(edit words: List<Word>) {
  if words is [.., word, last] and flats_anywhere.has(word.text) and is_number(last.text) {
    words.truncate(words.size - 2)
  }
}

// Counts the words at the start that join flats, as "2 & 3" does. There are none if a name comes
// next, since in "Flat 2 & 4 Mill Lane" the 4 is a house.
fn joined_labels(words: [Word]) -> Int {
  var count = 0
  for at, word in words {
    if word.text == "and" { continue }
    if not is_label(word) or (at > 0 and words[at - 1].text != "and") { break }
    count = at + 1
  }

  is_before_name = words.get(count) is some(next) and not is_number(next.text)
  if words[..count].any(word => word.text == "and") and not is_before_name { count } else { 0 }
}

const small_numbers: List<Text> = [
  "one", "two", "three", "four", "five", "six", "seven", "eight", "nine", "ten", "eleven", "twelve",
]

// "Flat 2", "Flat B" and "Flat Two" are flats, but "Flat Iron Row" is a street.
fn is_label(word: Word) -> Bool {
  text = word.text
  text.size == 1 or text.bytes.any(byte => byte.is_digit()) or small_numbers.has(text)
}
