// A renumbering as it's being typed.
import ../rules/address
import ../rules/dating
import ../rules/town { BuildingId, Renumbering, RenumberingId, StreetId, Town }
import ../rules/years { Year }
import ./draft { Problem }

// `number` is blank for a building that kept the one it had.
pub data Door { key building: BuildingId, number: Text }

pub data RenumberingDraft {
  id: RenumberingId?,
  street: StreetId,
  date: Text,
  note: Text,
  doors: List<Door>,
}

pub fn start(recorded: Town, street: StreetId, id: RenumberingId?) -> RenumberingDraft {
  doors = recorded.buildings_on(street).map(building => Door { building, number: "" })
  var made = RenumberingDraft { id, street, date: "", note: "", doors }
  if id is some(known) and recorded.renumberings.get(known) is some(saved) {
    (made.date, made.note) = (saved.date.written, saved.note)
    for edit door in made.doors { door.number = saved.numbers.get(door.building) else "" }
  }

  made
}

pub fn RenumberingDraft.finish(self, today: Year) -> Renumbering {
  // It's dated as it was typed, but no later than today.
  claim if succeeds {
    dating.parse(@date) is some(read)
      and result.date.span.first == read.span.first
      and result.date.span.last == min(read.span.last, today)
  }

  // Each number goes to the building that it was typed for, and none is lost.
  claim if succeeds {
    every id, number in result.numbers {
      any door in @doors {
        door.building == id and not door.number.is_blank() and door.number.trim() == number
      }
    }
  }

  claim if succeeds {
    every door in @doors { door.number.is_blank() or result.numbers.has(door.building) }
  }

  date = draft.read_change_date(@date, "the date of the renumbering", today)
  var numbers = Map<BuildingId, Text>()
  for door in @doors {
    if not door.number.is_blank() { numbers[door.building] = draft.read_number(door.number) }
  }

  if numbers.is_empty() {
    fail Problem { message: "Give at least one building its new number." }
  }

  Renumbering { street: @street, date, numbers, note: @note.trim() }
}

// Returns the number that a building had just before, or none if it wasn't standing then.
pub fn RenumberingDraft.number_before(self, recorded: Town, id: BuildingId) -> Text? {
  span = dating.parse(@date)?.span else years.only(years.latest)
  building = try recorded.buildings.get(id)
  if not (try building.life()).overlaps(span) { return none }

  others = Town { renumberings: recorded.renumberings.filter((other, _) => other != @id) }
  numbers = others.numbers_of(id, building)
  numbers.filter(it => it.tenure(numbers).has(span.first)).map(it => it.text).join("/")
}

// Returns the numbers that this would leave on two standing buildings at once. That did happen, so
// it's only worth a warning.
pub fn RenumberingDraft.clashes(self, recorded: Town) -> List<Text> {
  var counts = Map<Text, Int>()
  for door in @doors {
    before = @number_before(recorded, door.building) else continue
    counts.increment(address.key_of(if door.number.is_blank() { before } else { door.number }))
  }

  counts.filter((number, count) => count > 1 and not number.is_empty()).keys()
}
