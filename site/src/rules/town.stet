// The librarian's records of the town itself: its streets, its buildings and its renumberings.
import json { Json }
import ./dating { Dating }
import ./facade { Facade }
import ./plan { Plot, Way }
import ./succession { Label }
import ./years { Span, Year, latest }

pub type StreetId = distinct Int
pub type BuildingId = distinct Int
pub type RenumberingId = distinct Int

pub data Renaming { name: Text, date: Dating }

pub data Street { first_name: Text, renamings: List<Renaming> = [], way: Way? = none }

// `name` and `first_number` are empty for a building that had none.
pub data Building {
  street: StreetId,
  first_number: Text,
  built: Dating,
  demolished: Dating? = none,
  name: Text = "",
  note: Text = "",
  facade: Facade = Facade {},
  plot: Plot? = none,
}

// `numbers` has the number that each building was given. One that's left out kept what it had.
// Naming the buildings, and not their old numbers, lets one renumbering be corrected without
// upsetting those that came after it.
pub data Renumbering {
  street: StreetId,
  date: Dating,
  numbers: Map<BuildingId, Text>,
  note: Text = "",
}

pub data Town {
  streets: Map<StreetId, Street> = Map(),
  buildings: Map<BuildingId, Building> = Map(),
  renumberings: Map<RenumberingId, Renumbering> = Map(),
}

pub Town is Json

pub fn Street.names(self) -> List<Label> {
  // A street's names are its first, and just those that a renaming gave it.
  claim every label: Label {
    result.has(label)
      == (label == succession.original(@first_name) or any change in @renamings {
        change.name == label.text and change.date.span == label.given
      })
  }

  later = @renamings.map(renaming => Label { text: renaming.name, given: renaming.date.span })
  [succession.original(@first_name)] + later
}

pub fn Town.is_on(self, id: BuildingId, street: StreetId) -> Bool {
  @buildings.get(id)?.street == street
}

pub fn Town.buildings_on(self, street: StreetId) -> List<BuildingId> {
  @buildings.keys().filter(id => @buildings[id].street == street)
}

pub fn Town.numbers_of(self, id: BuildingId, building: Building) -> List<Label> {
  // A building's numbers are its first, and just those that a renumbering gave it.
  claim every label: Label {
    result.has(label)
      == (label == succession.original(building.first_number) or any _, change in @renumberings {
        change.numbers.get(id) == label.text and change.date.span == label.given
      })
  }

  var numbers: List<Label> = [succession.original(building.first_number)]
  for _, renumbering in @renumberings {
    number = renumbering.numbers.get(id) else continue
    numbers.push(Label { text: number, given: renumbering.date.span })
  }

  numbers
}

pub spec fn Building.could_stand_in(self, year: Int) -> Bool {
  @built.span.first <= year and if @demolished is some(end) { year <= end.span.last }
}

// The years in which it could have been standing.
pub fn Building.life(self) -> Span? {
  claim every year: Year {
    (result is some(span) and span.has(year)) == @could_stand_in(year)
  }

  (first, last) = (@built.span.first, @demolished?.span.last else latest)
  if first <= last { Span { first, last } } else { none }
}

// Whether it was standing from the start of a span to its end, however the loose dates fell.
pub fn Building.stood_throughout(self, span: Span) -> Bool {
  @built.span.last < span.first and not (@demolished is some(end) and end.span.first <= span.last)
}
