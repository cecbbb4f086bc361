// Works out when each of a street's names, or a house's numbers, could have been in use. The dates
// of the changes are loose, so they may overlap, and then even their order is unknown.
import ./years { Span, Year, latest }

// A name or a number, which was given at some time in a span of years.
pub data Label { text: Text, given: Span }

// The label that something had before any change.
pub fn original(text: Str) -> Label {
  claim result.text == text and result.given.last < years.earliest

  Label { text, given: years.only(0) }
}

// A label could be in use once it could have been given, and until another has surely replaced it.
// In the very year of a change both are in use, since a source may be from either side of the day.
pub fn Label.tenure(self, labels: [Label]) -> Span {
  claim result.first == @given.first
  claim every other in labels {
    if other.given.first > @given.last { result.last <= other.given.last }
  }

  claim result.last == latest or any other in labels {
    other.given.first > @given.last and result.last == other.given.last
  }

  var last: Year = latest
  for other in labels {
    if other.given.first > @given.last { last = min(last, other.given.last) }
  }

  Span { first: @given.first, last }
}

// Whether the label at `held` was really in use at some time in `year`, if `true_years` are the
// years in which the labels were really given.
pub spec fn was_in_use(labels: [Label], true_years: [Year], held: Int, year: Year) -> Bool {
  true_years.size == labels.size
    and (every at in 0..labels.size { labels[at].given.has(true_years[at]) })
    and 0 <= held < labels.size
    and true_years[held] <= year
    and (every other in true_years { other <= true_years[held] or other >= year })
}

// However the loose dates really fell, the truth is inside the tenure.
pub proof fn tenure_covers_the_truth(labels: [Label], true_years: [Year], held: Int, year: Year) {
  require was_in_use(labels, true_years, held, year)
  claim labels[held].tenure(labels).has(year)
}

// Whether the loose dates could have fallen so that the label at `held` was in use in `year`.
pub spec fn could_be_in_use(labels: [Label], held: Int, year: Year) -> Bool {
  any true_years: List<Year> { was_in_use(labels, true_years, held, year) }
}

// And the tenure has no year that the truth couldn't have.
pub proof fn tenure_is_no_wider(labels: [Label], held: Int, year: Year) {
  require 0 <= held < labels.size and labels[held].tenure(labels).has(year)
  claim could_be_in_use(labels, held, year)

  // Let this label come as late as it can, and each other either before it or as late as it can.
  cutoff = min(labels[held].given.last, year)
  true_years = labels.map(label => if label.given.first <= cutoff {
    min(label.given.last, cutoff)
  } else {
    label.given.last
  })

  prove was_in_use(labels, true_years, held, year)
}
