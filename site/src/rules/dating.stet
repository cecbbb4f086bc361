// Reads dates as loose as "the 1920s" into the years that they could mean.
import json { Json }
import ./years { Span, earliest, latest }

// How many years either way "about 1900" reaches.
const circa_margin = 5

// The stages of a period, in order, each between two of its tenths. They overlap, as the words do.
table Stage | from_tenth: Int | to_tenth: Int {
  early     | 0               | 4
  mid       | 3               | 7
  late      | 6               | 10
}

// A date in the words that it was given in, and the years that those were taken to mean.
pub data Dating { written: Text, span: Span }
pub Dating is Json

// Returns none for anything that isn't wholly understood, since a guess could misfile a source.
pub fn parse(written: Str) -> Dating? {
  Dating { written: written.trim(), span: try read_span(words_of(written)) }
}

fn words_of(written: Str) -> List<Text> {
  var text: Text = written.lower_ascii()
  for apostrophe in ["'", "’"] { text = text.replace(apostrophe, "") }
  for sign in [".", ",", "[", "]", "(", ")"] { text = text.replace(sign, " ") }
  for word in ["early", "mid", "late", "pre", "post"] { text = text.replace("{word}-", "{word} ") }
  for dash in ["-", "‐", "‑", "‒", "–", "—", "―", "−"] { text = text.replace(dash, " to ") }
  text = text.replace("/", " / ").replace("?", " ?").replace("c1", "c 1").replace("c2", "c 2")
  words = text.words().list().filter(word => word is not "the" | "in" | "of")
  with_stages_together(words.map(word => "{word}"))
}

fn is_joint(word: Str) -> Bool { word is "to" | "and" | "or" | "/" }

// Drops what joins the stages in "mid to late 1920s", since that's one period and not a range.
fn with_stages_together(words: [Text]) -> List<Text> {
  var kept = List<Text>()
  for word in words {
    if Stage.from_name(word) is not none
        and kept.find_last_where(it => not is_joint(it)) is some(at)
        and Stage.from_name(kept[at]) is not none {
      kept.truncate(at + 1)
    }

    kept.push(word)
  }

  kept
}

fn read_span(words: [Text]) -> Span? {
  match words {
    ["undated" | "unknown"] | ["n", "d"] => years.all_time
    ["between", "wars"] => years.between(1918, 1939)
    ["before" | "pre", ..] => years.between(earliest, (try read_limits(words[1..])).0)
    ["after" | "post", ..] => years.between((try read_limits(words[1..])).1, latest)
    ["by" | "until", ..] => years.between(earliest, (try read_period(words[1..])).last)
    ["between", ..] => read_range(words[1..])
    else => read_loosely(words)
  }
}

// Returns the last year that's before a date, and the first that's after it. Stage of 1903 is on
// each side of "June 1903", so that gives 1903 for both.
fn read_limits(words: [Text]) -> (Int, Int)? {
  year = try read_year(try words.last())
  span = try read_loosely(words)
  gap = if span == year and words.size > 1 { 0 } else { 1 }
  (span.last - gap, span.first + gap)
}

fn read_loosely(words: [Text]) -> Span? {
  if words is ["c" | "ca" | "circa" | "about" | "around", ..] {
    return widen(try read_range(words[1..]))
  }

  if words.last() == "?" { return widen(try read_range(words[..words.size - 1])) }
  read_range(words)
}

fn widen(span: Span) -> Span? {
  years.between(span.first - circa_margin, span.last + circa_margin)
}

fn read_range(words: [Text]) -> Span? {
  if is_run_of_years(words) { return none }
  if read_numeric_day(words) is some(year) { return year }
  at = words.find_where(word => is_joint(word)) else return read_period(words)
  start = try read_period(words[..at])
  end = try read_range_end(start.first, words[at + 1..])
  if end.last < start.first { return none }
  if words[at] is "to" | "and" and start.first <= end.first {
    return years.between(start.first, end.last)
  }

  // In "Edwardian or late Victorian", neither period sets a limit on the other.
  years.between(min(start.first, end.first), max(start.last, end.last))
}

// The end of a range may leave out the digits that it shares with the start, as in 1923–25.
fn read_range_end(start: Int, words: [Text]) -> Span? {
  if words is [word] and word.size <= 2 {
    year = start - start % 10.pow(word.size) + try word.to_int()
    return years.between(year, year)
  }

  read_period(words)
}

// Whether it's three numbers like 1924/25/26, where what follows the year can't be a month.
fn is_run_of_years(words: [Text]) -> Bool {
  words.filter(word => not is_joint(word)) is [first, second, third]
    and read_year(first) is not none
    and [second, third].all(word => word.bytes.first() is some('0'..='9'))
    and read_ordinal(second) is not some(1..=12)
}

// Reads a day such as 1903-04-12 or 12/4/1903. Any dashes have become "to" by now.
fn read_numeric_day(words: [Text]) -> Span? {
  [first, "to" | "/", middle, "to" | "/", last] = words else return none
  if not is_day(middle) { return none }
  if is_day(last) { read_year(first) } else if is_day(first) { read_year(last) } else { none }
}

fn read_period(words: [Text]) -> Span? {
  at = try words.find_where(word => Stage.from_name(word) is none)
  whole = try read_whole_period(words[at..])
  match words[..at].filter_map(word => Stage.from_name(word)) {
    [] => whole
    [stage] => stages_of(whole, stage, stage)
    [from, to] if Int(from) < Int(to) => stages_of(whole, from, to)
    else => none
  }
}

fn read_whole_period(words: [Text]) -> Span? {
  match words {
    ["georgian"] => years.between(1714, 1837)
    ["victorian"] => years.between(1837, 1901)
    ["edwardian"] => years.between(1901, 1914)
    [ordinal, "century"] => read_century(ordinal)
    [word] => read_decade(word) else read_year(word)
    else => read_day(words)
  }
}

// Returns a span's years from the start of one stage to the end of another.
fn stages_of(span: Span, from: Stage, to: Stage) -> Span? {
  length = span.last - span.first + 1
  last = span.first + (length * to.to_tenth).ceil_div(10) - 1
  years.between(span.first + length * from.from_tenth / 10, last)
}

fn read_century(ordinal: Str) -> Span? {
  start = (Int(try read_ordinal(ordinal)) - 1) * 100
  years.between(start, start + 99)
}

fn read_decade(word: Str) -> Span? {
  start = (try read_year(try word.strip_suffix("s"))).first
  if start % 10 != 0 { return none }

  // People say "the 1800s" of a century, but "the 1900s" of the decade before the 1910s.
  is_century = start % 100 == 0 and start < 1900
  years.between(start, start + (if is_century { 99 } else { 9 }))
}

// Reads a date such as "12 March 1903" or "summer 1911", of which only the year counts.
fn read_day(words: [Text]) -> Span? {
  year = try read_year(try words.last())
  is_understood = words[..words.size - 1].all(word => is_day(word) or is_time_of_year(word))
  if is_understood { year } else { none }
}

fn read_year(word: Str) -> Span? {
  year = try word.to_int()
  years.between(year, year)
}

fn read_ordinal(word: Str) -> u8? {
  digits = ["st", "nd", "rd", "th"].filter_map(ending => word.strip_suffix(ending))
  u8.of(try (digits.first() else word).to_int())
}

fn is_day(word: Str) -> Bool { read_ordinal(word) is some(1..=31) }

const times_of_year: List<Text> = [
  "january", "february", "march", "april", "may", "june", "july", "august", "september", "october",
  "november", "december", "spring", "summer", "autumn", "winter", "easter", "christmas",
]

fn is_time_of_year(word: Str) -> Bool {
  word.size >= 3 and times_of_year.any(name => name.starts_with(word))
}
