// A building as it's being typed.
import ../rules/dating { Dating }
import ../rules/facade { Facade }
import ../rules/plan { Plot }
import ../rules/town { Building, BuildingId, StreetId, Town }
import ../rules/years { Year, latest }
import ./draft { Problem }

pub data BuildingDraft {
  street: StreetId,
  id: BuildingId? = none,
  name: Text = "",
  first_number: Text = "",
  built: Text = "",
  demolished: Text = "",
  note: Text = "",
  facade: Facade = Facade {},
  plot: Plot? = none,
}

pub fn start(id: BuildingId, saved: Building) -> BuildingDraft {
  BuildingDraft {
    street: saved.street,
    id,
    name: saved.name,
    first_number: saved.first_number,
    built: saved.built.written,
    demolished: saved.demolished?.written else "",
    note: saved.note,
    facade: saved.facade,
    plot: saved.plot,
  }
}

pub fn BuildingDraft.finish(self, recorded: Town, today: Year) -> Building {
  // It's built when the form says, which is what keeps earlier sources off it.
  claim if succeeds {
    dating.parse(@built) == result.built and result.street == @street
  }

  claim if succeeds { (result.demolished is none) == @demolished.is_blank() }
  claim if succeeds { result.could_stand_in(result.built.span.first) }

  if @name.is_blank() and @first_number.is_blank() {
    fail Problem { message: "Give the building a number or a name." }
  }

  building = Building {
    street: @street,
    first_number: if @first_number.is_blank() { "" } else { draft.read_number(@first_number) },
    name: if @name.is_blank() { "" } else { draft.read_name(@name) },
    built: draft.read_date(@built, "the date it was built", today),
    demolished: @read_demolition(today),
    note: @note.trim(),
    facade: @facade,
    plot: @plot,
  }

  if building.life() is none {
    fail Problem { message: "It can’t have gone before it was built." }
  }

  if recorded.buildings.any((id, other) => id != @id and collide(building, other, today)) {
    fail Problem { message: "Another building stood on that plot at the same time." }
  }

  building
}

fn BuildingDraft.read_demolition(self, today: Year) -> Dating? {
  if @demolished.is_blank() { return none }
  draft.read_change_date(@demolished, "the date it was pulled down", today)
}

// Whether two buildings surely stood on one plot at once. Loose dates get the benefit of the doubt.
fn collide(one: Building, other: Building, today: Year) -> Bool {
  if one.plot is none or (one.street, one.plot) != (other.street, other.plot) { return false }
  both_built = min(max(one.built.span.last, other.built.span.last), today)
  both_built < min(one.demolished?.span.first else latest, other.demolished?.span.first else latest)
}
