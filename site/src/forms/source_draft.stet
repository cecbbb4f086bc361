// A source as it's being typed.
import ../rules/archive { Change }
import ../rules/dating { Dating }
import ../rules/facade { Facade }
import ../rules/source { Details, Kind, Source, SourceId }
import ../rules/years { Year }
import ./draft { Problem }

// An entry has its `directory_date` so that `finish`, which can't see the records, needn't read the
// date's words. They may now be refused, and an entry's form can't reword them. It doesn't matter
// if this goes out of date, since the archive gives an entry its directory's date as it's saved.
pub data SourceDraft {
  id: SourceId? = none,
  address: Text = "",
  read_as: Text = "",
  kind: Kind = :photograph,
  title: Text = "",
  date: Text = "",
  directory_date: Dating? = none,
  shelf_mark: Text = "",
  note: Text = "",
  has_sketch: Bool = false,
  sketch: Facade = Facade {},
}

// With no id, this starts a new source that's a copy of the given one.
pub fn start(id: SourceId?, saved: Source) -> SourceDraft {
  // Any source but an entry that's being edited goes by the date that's typed.
  claim if id is none or saved.origin is none { result.directory_date is none }

  details = saved.details
  SourceDraft {
    id,
    address: saved.address,
    read_as: if id is none { "" } else { details.read_as },
    kind: details.kind,
    title: details.title,
    date: details.date.written,
    directory_date: if id is none or saved.origin is none { none } else { details.date },
    shelf_mark: details.shelf_mark,
    note: details.note,
    has_sketch: details.sketch is not none,
    sketch: details.sketch else Facade {},
  }
}

pub fn SourceDraft.finish(self, today: Year) -> Change {
  // The other fields are tidied, but a new source's address is passed on exactly as it was typed.
  claim if succeeds and @id is none { result is :add_source(written, _) and written == @address }

  // An edit revises that same source, and either way it's looked up by the date and reading given.
  claim if succeeds {
    match result {
      :add_source(_, details) => @id is none and @is_source_of(details)
      :revise_source(id, details) => @id == id and @is_source_of(details)
      else => false
    }
  }

  // No address is too garbled to keep.
  claim if not @title.is_blank()
      and not @address.is_blank()
      and (@directory_date is not none
        or draft.read_date(@date, "the source’s date", today) succeeds) {
    succeeds
  }

  if @title.is_blank() { fail Problem { message: "Give the source a title." } }
  if @address.is_blank() {
    fail Problem { message: "Copy out the address from the source." }
  }

  details = Details {
    kind: @kind,
    title: @title.trim(),
    date: @directory_date else draft.read_date(@date, "the source’s date", today),
    read_as: @read_as.trim(),
    shelf_mark: @shelf_mark.trim(),
    note: @note.trim(),
    sketch: if @has_sketch { @sketch } else { none },
  }

  if @id is some(id) { :revise_source(id, details) } else { :add_source(@address, details) }
}

spec fn SourceDraft.is_source_of(self, details: Details) -> Bool {
  (if @directory_date is none { dating.parse(@date) } else { @directory_date }) == details.date
    and details.read_as == @read_as.trim()
}
