// The words that a directory's entry leaves to the entry above it, and to its heading.
import unicode

// `repeated` is what the entry's ditto stands for. Either is empty if there's none.
pub data Borrowed { repeated: Text = "", heading: Text = "" }

pub fn Borrowed.words(self) -> Text {
  [@repeated, @heading].filter(words => not words.is_empty()).join(", ")
}

pub fn full_wording(address: Str, borrowed: Borrowed) -> Text {
  claim if borrowed == Borrowed {} { result == address }

  // Neither filling in a ditto nor adding a heading loses a question mark.
  claim if address.has('?') or borrowed.repeated.has('?') or borrowed.heading.has('?') {
    result.has('?')
  }

  own = filled_in(address, borrowed.repeated)
  if borrowed.heading.is_empty() { own } else { "{own}, {borrowed.heading}" }
}

// Returns the address with `repeated` in place of its ditto.
pub fn filled_in(address: Str, repeated: Str) -> Text {
  if repeated.is_empty() { address } else { "{before_ditto(address) else address}{repeated}" }
}

// Returns what the address's ditto stands for. `above` has had its own ditto filled in, unless that
// had nothing to repeat, and then there's nothing in it to pass on.
pub fn repeated_from(above: Str, address: Str) -> Text {
  start = before_ditto(address) else return ""
  words = if start.is_empty() { above } else { after_last_number(above) }
  if before_ditto(words) == "" { "" } else { words }
}

// Returns all that comes before the address's last word, if that's a ditto.
fn before_ditto(address: Str) -> Str? {
  word = (try unicode.words(address).last()).split(',').list().last() else ""
  if word.lower_ascii() is not "do" | "do." | "ditto" | "ditto." { return none }
  address.strip_suffix(word)
}

const figures_and_letters = ascii_set_where(byte => byte is '0'..='9' | 'a'..='z' | 'A'..='Z')
const closing_signs = ascii_set(`?.,;:-)]'"`)

// A number takes with it the letters and punctuation that touch it, as in "12a," or "2?".
fn after_last_number(address: Str) -> Str {
  for at in reverse 0..address.size {
    if not address[at].is_digit() or (at > 0 and figures_and_letters.has(address[at - 1])) {
      continue
    }

    rest = address[address.bytes.skip(at, figures_and_letters)..]
    after_half = rest.strip_prefix("½") else rest
    return unicode.trim(after_half[after_half.bytes.skip(0, closing_signs)..])
  }

  ""
}
