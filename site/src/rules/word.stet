// Splits an address into words that can be compared, whatever their spelling.
import ./ranges { Link }

// A number has a `link` if dashes join it to the number before. Only ranges.stet looks at that.
pub data Word { text: Text, link: Link? = none }

pub fn is_number(word: Str) -> Bool { word.bytes.first() is some('0'..='9') }

// Splits at spaces and dashes, though a range such as "3-7" stays whole. Any "No." is left out.
pub fn words_in(stretch: Str) -> List<Word> {
  var words = List<Word>(), link: Link? = none
  for written in stretch.words() {
    pieces: List<Str> = if ranges.is_range(written) { [written] } else { written.split('-').list() }
    for at, piece in pieces {
      if at > 0 { link = :end_may_be_short }
      if piece is "no" | "nos" | "number" {
        if link is not none { link = :end_is_whole }
      } else if piece != "" {
        if not (is_number(piece) and words.last() is some(before) and is_number(before.text)) {
          link = none
        }

        words.push(Word { text: spelled_out(piece), link: link.take() })
      }
    }
  }

  words
}

// "St" is short for both Street and Saint, so the two have to compare as one word. "3 or 5" could
// mean the same houses as "3 and 5".
fn spelled_out(word: Str) -> Text {
  match word {
    "st" | "str" | "saint" => "street"
    "rd" => "road"
    "ln" | "la" => "lane"
    "wk" => "walk"
    "pl" => "place"
    "sq" => "square"
    "ter" | "terr" => "terrace"
    "av" | "ave" => "avenue"
    "stn" => "station"
    "cott" => "cottage"
    "ho" => "house"
    "or" => "and"
    else => word
  }
}
