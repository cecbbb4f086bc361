// Years and runs of years. A year is the finest unit that the index works in.
import json { Json }

pub type Year = Int where 0 <= it <= 9999

// These stand for "as early as you like" and "as late as you like" in a date with an open end.
pub const earliest: Year = 1000
pub const latest: Year = 9999

// A run of years, which includes both of its ends.
pub data Span { first: Year, last: Year } where first <= last
pub Span is Json

pub const all_time = Span { first: earliest, last: latest }

pub fn only(year: Year) -> Span { Span { first: year, last: year } }

// Returns none if the years are the wrong way round, or don't have four digits.
pub fn between(first: Int, last: Int) -> Span? {
  if earliest <= first <= last <= latest { Span { first, last } } else { none }
}

pub fn Span.has(self, year: Int) -> Bool { @first <= year <= @last }

pub fn Span.overlaps(self, other: Span) -> Bool { @first <= other.last and other.first <= @last }

// Returns the years that are in both spans.
pub fn Span.shared_with(self, other: Span) -> Span? {
  claim every year: Year {
    (result is some(shared) and shared.has(year)) == (@has(year) and other.has(year))
  }

  if not @overlaps(other) { return none }
  Span { first: max(@first, other.first), last: min(@last, other.last) }
}

// One year to stand for the span, in a sorted list or on the map.
pub fn Span.middle(self) -> Year {
  if @first <= earliest { return @last }
  if @last == latest { @first } else { (@first + @last) / 2 }
}

pub fn Span.words(self) -> Text {
  match (@first <= earliest, @last == latest) {
    (true, true) => "any year"
    (true, false) => "until {@last}"
    (false, true) => "from {@first}"
    (false, false) => if @first == @last { "{@first}" } else { "{@first}–{@last}" }
  }
}

expect between(1920, 1929)?.words() == "1920–1929"
expect between(1929, 1920) is none
expect between(earliest, 1899)?.words() == "until 1899"
expect between(1919, latest)?.words() == "from 1919"
expect only(1903).words() == "1903"
expect all_time.words() == "any year"

expect between(1920, 1929)?.middle() == 1924
expect between(earliest, 1899)?.middle() == 1899
expect between(1919, latest)?.middle() == 1919
