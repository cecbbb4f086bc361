// A street as it's being typed.
import ../rules/plan { Way }
import ../rules/town { Renaming, Street, StreetId }
import ../rules/years { Year }
import ./draft { Problem }

pub data RenamingDraft { name: Text = "", date: Text = "" }

pub data StreetDraft {
  id: StreetId? = none,
  first_name: Text = "",
  renamings: List<RenamingDraft> = [],
  way: Way? = none,
}

pub fn start(id: StreetId, saved: Street) -> StreetDraft {
  renamings = saved.renamings.map(it => RenamingDraft { name: it.name, date: it.date.written })
  StreetDraft { id, first_name: saved.first_name, renamings, way: saved.way }
}

pub fn StreetDraft.finish(self, today: Year) -> Street {
  if @first_name.is_blank() {
    fail Problem { message: "Give the street its earliest name." }
  }

  var street = Street { first_name: draft.read_name(@first_name), way: @way }
  for typed in @renamings {
    if typed.name.is_blank() and typed.date.is_blank() { continue }
    if typed.name.is_blank() { fail Problem { message: "Give each renaming its new name." } }
    date = draft.read_change_date(typed.date, "the date of the renaming", today)
    street.renamings.push(Renaming { name: draft.read_name(typed.name), date })
  }

  street
}
