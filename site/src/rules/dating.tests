fn reading(written: Str) -> Text { parse(written)?.span.words() else "unreadable" }

test "an exact date is its year" {
  written =
    each("1903", " 1903 ", "12th March 1903", "Sept. 3, 1903", "summer of 1903", "late 1903")
  expect reading(written) == "1903"
}

test "a day in figures isn't taken for a range" {
  expect reading(each("1903-04-12", "12/4/1903")) == "1903"
}

test "decades and centuries" {
  expect reading(each("the 1920s", "1920's", "The 1920’s")) == "1920–1929"
  expect reading("early 1920s") == "1920–1923"
  expect reading("mid-1920s") == "1923–1926"
  expect reading("the late 1920s") == "1926–1929"
  expect reading("1900s") == "1900–1909"
  expect reading(each("1800s", "19th century")) == "1800–1899"
  expect reading("late 19th century") == "1860–1899"
  expect reading("Edwardian") == "1901–1914"
  expect reading("between the wars") == "1918–1939"
}

test "a guess reaches five years either way" {
  expect reading(each("c. 1900", "c1900", "c.1900", "about 1900", "[1900?]")) == "1895–1905"
}

test "ranges" {
  written = each("1923-25", "1923–5", "1923 to 1925", "between 1923 and 1925", "1923 or 1925")
  expect reading(written) == "1923–1925"
  expect reading("1890s to early 1900s") == "1890–1903"
}

test "open ends" {
  expect reading(each("before 1900", "pre-1900")) == "until 1899"
  expect reading("before c. 1900") == "until 1904"
  expect reading("before June 1903") == "until 1903"
  expect reading("after June 1903") == "from 1903"
  expect reading("by 1900") == "until 1900"
  expect reading("after 1918") == "from 1919"
  expect reading(each("undated", "n.d.")) == "any year"
}

test "what isn't wholly understood is refused" {
  written = each(
    "",
    "soon",
    "190",
    "19030",
    "1925-1920",
    "1898-03",
    "1925s",
    "not 1903",
    "before",
    "c.",
    "?",
    "1903 to",
    "after 9999",
    "before the 1920s",
    "1903 1910",
    "9223372036854775807th century",
  )
  expect reading(written) == "unreadable"
}

test "any two years in order make a range" (span: Span) {
  if span.first < earliest { return }
  expect parse("{span.first}–{span.last}")?.span == span
}

test "a date keeps its words, and no text panics" (written: Text) {
  if parse(written) is some(date) { expect date.written == written.trim() }
}
