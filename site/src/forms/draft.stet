// What the forms share in turning typed text into a change.
import ../rules/address
import ../rules/archive { Change }
import ../rules/dating { Dating }
import ../rules/years { Span, Year }

pub data Problem { message: Text }

pub type Outcome = ready(Change) | unfinished(Problem)

pub fn outcome_of(finish: fn() -> Change fails Problem) -> Outcome {
  change = finish() catch problem { return :unfinished(problem) }
  :ready(change)
}

// `what` names the date in a message, as in "the date of the renumbering".
pub fn read_date(typed: Str, what: Str, today: Year) -> Dating {
  // A date is taken just as it's read, unless it's wholly in the future.
  claim if succeeds { dating.parse(typed) == result and result.span.first <= today }
  claim if not typed.is_blank() and dating.parse(typed) is some(read) and read.span.first <= today {
    succeeds
  }

  if typed.is_blank() { fail Problem { message: "Give {what}, or write “unknown”." } }
  date = dating.parse(typed) else fail Problem { message: "“{typed}” can’t be read as {what}." }
  if date.span.first > today {
    fail Problem { message: "“{typed}” is still in the future." }
  }

  date
}

// Reads the date of a change to the town. However vague that is, the change has happened by now, so
// the old name or number isn't today's.
pub fn read_change_date(typed: Str, what: Str, today: Year) -> Dating {
  // The only years that are cut off are those after today.
  claim if succeeds {
    dating.parse(typed) is some(read) and every year: Year {
      result.span.has(year) == (read.span.has(year) and year <= today)
    }
  }

  date = read_date(typed, what, today)
  Dating { ..date, span: Span { first: date.span.first, last: min(date.span.last, today) } }
}

pub fn read_name(typed: Str) -> Text {
  if not address.is_one_name(typed) {
    fail Problem { message: "A name has to be words alone, with no figures or commas." }
  }

  typed.trim()
}

pub fn read_number(typed: Str) -> Text {
  if not address.is_one_number(typed) {
    fail Problem { message: "“{typed}” isn’t a house number, such as 12 or 12a." }
  }

  typed.trim()
}
