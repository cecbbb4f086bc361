// Reads ranges of house numbers. However it's written, a range ends up as one word, such as "3-7".
//
// - "3-7" is that already, and `join_by_to` makes the same of "3 to 7". These may be of flats.
// - "3--7", "3-No. 7" and "3-5-7" are separate numbers with links between them. `join_by_links`
//   makes ranges of those once the flats have gone, so that "Flat 2 - No. 7" isn't one.
import ./word { Word, is_number }

// How a number is joined to the one before. After dashes alone it may leave out the figures that
// the two share, as in "112--14". After "to", or with its own "No.", it's taken as it stands.
pub type Link = end_may_be_short | end_is_whole

pub fn is_range(word: Str) -> Bool { ends_of(word) is not none }

// Makes "3 to 7" one word, with its lower end first, so that "13 to 7" isn't taken for 13-17.
// Beside another range, as in "3-5 to 7", the "to" becomes a link instead.
pub fn join_by_to(take words: List<Word>) -> List<Word> {
  var joined = List<Word>()
  for next in take words {
    if joined is [.., before, between] and between.text == "to" {
      (start, end) = (before.text, next.text)
      if house_number_in(start) is some(from) and house_number_in(end) is some(to) {
        range = if from <= to { "{start}-{end}" } else { "{end}-{start}" }
        _ = joined.pop()
        joined[joined.size - 1].text = range
        continue
      }

      if is_number(start) and is_number(end) and (is_range(start) or is_range(end)) {
        joined[joined.size - 1] = Word { text: end, link: :end_is_whole }
        continue
      }
    }

    joined.push(next)
  }

  joined
}

// Puts a range in place of each link. Either side may be a range already, and is then kept beside
// the new one, so "3-5 to 7" becomes "3-5" and "5-7".
pub fn join_by_links(take words: List<Word>) -> List<Text> {
  var joined = List<Text>()
  for next in take words {
    if next.link is some(link)
        and joined.last() is some(before)
        and range_across(before, link, next.text) is some(range) {
      if not is_range(before) { _ = joined.pop() }
      joined.push(range)
      if not is_range(next.text) { continue }
    }

    joined.push(next.text)
  }

  joined
}

// Returns none if either side isn't a house's number or a range, as with "2nd" or "3bis".
fn range_across(before: Str, link: Link, after: Str) -> Text? {
  from = try (ends_of(before)?.1 else house_number_in(before))
  to = try house_number_in(after.cut('-').0)
  is_reversed = link == :end_is_whole and to < from
  if is_reversed { "{to.text()}-{from.text()}" } else { "{from.text()}-{to.text()}" }
}

// A house's number in its two parts, such as the 12 and the "a" of 12a.
data HouseNumber { whole: u16, suffix: Text }
HouseNumber is Ordered

fn HouseNumber.text(self) -> Text { "{@whole}{@suffix}" }

fn house_number_in(word: Str) -> HouseNumber? {
  suffix_at = word.bytes.find_where(byte => not byte.is_digit()) else word.size
  digits = word.first_bytes(suffix_at)
  suffix = try word.strip_prefix(digits)
  if not (suffix is "" | "half" or suffix.bytes is ['a'..='z']) { return none }
  HouseNumber { whole: try u16.of(try digits.to_int()), suffix }
}

// A range such as 12-16 takes in every whole number between, as it doesn't say how the street ran.
pub fn numbers_in(word: Str) -> List<Text> {
  (low, high) = ends_of(word) else return [word]
  var numbers: List<Text> = [low.text()]
  for whole in Int(low.whole) + 1..=Int(high.whole) { numbers.push("{whole}") }
  if not high.suffix.is_empty() { numbers.push(high.text()) }
  numbers
}

// Returns a range's lower end, and then its higher.
fn ends_of(word: Str) -> (HouseNumber, HouseNumber)? {
  (start, some(end)) = word.cut('-') else return none
  from = try house_number_in(start)
  short = try house_number_in(end)

  // The end may leave out the digits that it shares with the start, as in 112-14.
  missing = (start.size - from.suffix.size) - (end.size - short.suffix.size)
  to = try house_number_in("{start.first_bytes(max(0, missing))}{end}")
  if from <= to { (from, to) } else { (to, from) }
}
