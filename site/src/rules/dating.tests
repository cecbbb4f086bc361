fn reading(written: Str) -> Text { parse(written)?.span.words() else "unreadable" }

test "an exact date is its year" {
  written =
    each("1903", " 1903 ", "12th March 1903", "Sept. 3, 1903", "summer of 1903", "late 1903")
  expect reading(written) == "1903"
}

test "a day in figures isn't taken for a range" {
  expect reading(each("1903-04-12", "12/4/1903")) == "1903"
}

test "decades and centuries" {
  expect reading(each("the 1920s", "1920's", "The 1920’s")) == "1920–1929"
  expect reading("early 1920s") == "1920–1923"
  expect reading("mid-1920s") == "1923–1926"
  expect reading("the late 1920s") == "1926–1929"
  expect reading("1900s") == "1900–1909"
  expect reading(each("1800s", "19th century")) == "1800–1899"
  expect reading("late 19th century") == "1860–1899"
  expect reading("Edwardian") == "1901–1914"
  expect reading("between the wars") == "1918–1939"
}

test "a guess reaches five years either way" {
  expect reading(each("c. 1900", "c1900", "c.1900", "about 1900", "[1900?]")) == "1895–1905"
}

test "ranges" {
  written = each("1923-25", "1923–5", "1923 to 1925", "between 1923 and 1925", "1923 or 1925")
  expect reading(written) == "1923–1925"
  expect reading("1890s to early 1900s") == "1890–1903"
}

test "open ends" {
  expect reading(each("before 1900", "pre-1900")) == "until 1899"
  expect reading("before c. 1900") == "until 1904"
  expect reading("before June 1903") == "until 1903"
  expect reading("after June 1903") == "from 1903"
  expect reading("by 1900") == "until 1900"
  expect reading("after 1918") == "from 1919"
  expect reading(each("undated", "n.d.")) == "any year"
}

test "what isn't wholly understood is refused" {
  written = each(
    "",
    "soon",
    "190",
    "19030",
    "1925-1920",
    "1898-03",
    "1925s",
    "not 1903",
    "before",
    "c.",
    "?",
    "1903 to",
    "after 9999",
    "before the 1920s",
    "1903 1910",
    "9223372036854775807th century",
  )
  expect reading(written) == "unreadable"
}

test "any two years in order make a range" (span: Span) {
  if span.first < earliest { return }
  expect parse("{span.first}–{span.last}")?.span == span
}

test "a date keeps its words, and no text panics" (written: Text) {
  if parse(written) is some(date) { expect date.written == written.trim() }
}

type Decade = Int where 102 <= it <= 202
type Digit = Int where 0 <= it <= 9

// Each wording that would be true of something that happened in June of `year`.
fn true_wordings(year: Int, slack: Int) -> List<Text> {
  decade = year - year % 10
  third = if year % 10 <= 3 { "early" } else if year % 10 <= 6 { "mid" } else { "late" }
  (earlier, later) = (year - slack, year + slack)
  var wordings: List<Text> = [
    "{year}", "12 June {year}", "12/6/{year}", "{year}-06-12", "summer {year}", "the {decade}s",
    "{earlier}–{later}", "between {earlier} and {later}", "{earlier} or {year}",
    "c. {year + slack % 6}", "{year - slack % 6}?", "by {later}", "before {later + 1}",
    "after {earlier - 1}", "before July {year}", "after May {year}", "undated",
  ]

  // "The late 1800s" is a part of the century, and not of its first decade.
  if decade % 100 != 0 or decade >= 1900 { wordings.push("{third} {decade}s") }
  if earlier / 100 == later / 100 { wordings.push("{earlier}-{(later % 100).zero_pad(2)}") }
  wordings
}

test "a date that's true is never read so as to leave the true year out" (
  decade: Decade,
  digit: Digit,
  slack: Digit,
) {
  year = decade * 10 + digit
  for written in true_wordings(year, slack) {
    expect (written, parse(written)?.span.has(year)) == (written, some(true))
  }
}

test "a date reaches no further than its words do" (decade: Decade, digit: Digit, slack: Digit) {
  year = decade * 10 + digit
  expect parse("12 June {year}")?.span == years.only(year)
  expect parse("c. {year}")?.span == years.between(year - 5, year + 5)
  expect parse("before {year}")?.span == years.between(earliest, year - 1)
  expect parse("after {year}")?.span == years.between(year + 1, latest)
  expect parse("{year} to {year + slack}")?.span == years.between(year, year + slack)

  is_century = decade % 10 == 0 and decade < 190
  expect parse("the {decade}0s")?.span
    == years.between(decade * 10, decade * 10 + (if is_century { 99 } else { 9 }))
}

test "the named periods" {
  expect reading("Georgian") == "1714–1837" and reading("Victorian") == "1837–1901"
  expect reading("20th century") == "1900–1999" and reading("21st century") == "2000–2099"
}

test "three figures that aren't a day are refused" {
  expect reading(each("1903-04-45", "45/4/1903", "1903-1904-1905", "1903-04-1905")) == "unreadable"
}

test "a choice of two periods keeps the years of both" {
  expect reading(each("Edwardian or late Victorian", "Edwardian/late Victorian")) == "1876–1914"
  expect reading(each("the 1920s or 1925", "1925 or the 1920s")) == "1920–1929"
}

// One of each kind of period that may stand on either side of "or" or "to".
fn periods_around(year: Int) -> List<Text> {
  decade = year - year % 10
  [
    "{year}", "June {year}", "the {decade}s", "early {decade}s", "mid {decade}s", "late {decade}s",
    "19th century", "late 19th century", "Victorian", "late Victorian", "Edwardian",
  ]
}

type Near = Int where 1885 <= it <= 1915

test "a date made of two periods is never read so as to rule out either" (one: Near, other: Near) {
  for first in periods_around(one) {
    for second in periods_around(other) {
      start = parse(first)?.span else panic("a period is unreadable")
      end = parse(second)?.span else panic("a period is unreadable")
      both = years.between(min(start.first, end.first), max(start.last, end.last))
      for joint in [" or ", "/", " to ", "–"] {
        written = "{first}{joint}{second}"
        is_range = joint is " to " | "–" and start.first <= end.first
        meant = if is_range { years.between(start.first, end.last) } else { both }

        // Two periods that are wholly the wrong way round are refused.
        expect (written, parse(written)?.span)
          == (written, if end.last < start.first { none } else { meant })
      }
    }
  }
}

test "two stages of a period span both" {
  written = each("mid-late 1920s", "mid to late 1920s", "mid/late 1920s", "mid late 1920s")
  expect reading(written) == "1923–1929"
  expect reading("Early-mid 1920s") == "1920–1926"
  expect reading("Early-mid 20th century") == "1900–1969"
  expect reading("mid-late Victorian") == "1856–1901"
  expect reading("c. mid-late 1920s") == "1918–1934"
  expect reading("late 1920s-early 1930s") == "1926–1933"
}

test "any other run of stages is refused" {
  written = each("Late-early 1920s", "late late 1920s", "early-mid-late 1920s", "mid-late")
  expect reading(written) == "unreadable"
}

test "three years in a row aren't taken for a day" {
  expect reading(each("1924/25/26", "1924-25-26")) == "unreadable"
  expect reading("1924-05-26") == "1924" and reading("4/25/1903") == "1903"
}

// These are in the order of time.
type Third = early | mid | late
type Thirds = List<Third> where 2 <= it.size <= 4

const joints_of_thirds: List<Text> = [
  "-", "- ", " - ", "--", "‑", "–", " – ", "—", "/", " / ", " ", " to ", "-to-", "- to ",
  " to the ", " and ", " or ", " and/or ",
]

fn span_of(written: Str) -> Span { parse(written)?.span else panic("{written} is unreadable") }

test "a run of stages has the years of each if it's two in order, and is otherwise refused" (
  thirds: Thirds,
  decade: Decade,
) {
  for period in ["{decade}0s", "{decade}5", "19th century", "Victorian", "Edwardian"] {
    spans = thirds.map(third => span_of("{third.name} {period}"))
    is_in_order = thirds is [one, other] and Int(one) < Int(other)
    meant = if is_in_order { years.between(spans[0].first, spans[1].last) } else { none }
    for joint in joints_of_thirds {
      written = "{thirds.map(third => third.name).join(joint)} {period}"
      expect (written, parse(written)?.span) == (written, meant)

      // It's the same period within a longer date.
      for (longer, plain) in [
        ("c. {written}", meant.map(it => "c. {it.first} to {it.last}")),
        ("by the {written}", meant.map(it => "by {it.last}")),
        ("1001 to {written}", meant.map(it => "1001 to {it.last}")),
        ("{written}–2999", meant.map(it => "{it.first} to 2999")),
      ] {
        expect (longer, parse(longer)?.span) == (longer, plain.map(it => span_of(it)))
      }
    }
  }
}

type TwoFigures = Int where 1 <= it <= 40

test "three numbers that start with the year are refused, unless the second could be a month" (
  year: Near,
  third: TwoFigures,
) {
  for second in 1..=40 {
    for one in ["/", "-", "–", " or "] {
      for other in ["/", "-", ", "] {
        start = "{year}{one}{second.zero_pad(2)}{other}"
        is_day_in_figures = second <= 12 and third <= 31 and one != " or " and other != ", "
        expect ("{start}{third}", reading("{start}{third}"))
          == ("{start}{third}", if is_day_in_figures { "{year}" } else { "unreadable" })
        if second > 12 {
          expect (start, reading("{start}1930")) == (start, "unreadable")
        }
      }
    }
  }
}
