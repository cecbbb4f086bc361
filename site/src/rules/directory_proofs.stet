// Proofs about a directory, from the pasted page to the saved records and their index.
import ./archive { Archive, Change }
import ./borrowing
import ./directory { DirectoryId, PageEntry }
import ./effects
import ./gazetteer { Gazetteer }
import ./paste
import ./placement
import ./source { Source, SourceId }

// The archive takes the entries that a preview shows as new, which are all different and none of
// which it has. It then has every entry of the page, so pasting that again finds none that's new.
pub proof fn no_entry_is_lost_or_doubled(before: Archive, id: DirectoryId, page: Str) {
  require before.directories.has(id)

  spec shown = paste.read(page, before.entered(id))
  spec fresh = paste.new_entries(shown)
  spec change = Change.add_entries(id, fresh)
  spec after = before.after(change)

  claim effects.is_allowed(before, change)
  claim every content in shown {
    if content.entry() is some(entry) { effects.is_entered(after, id, entry) }
  }

  claim every content in paste.read(page, after.entered(id)) { content is not :new_entry(_) }

  prove effects.is_allowed(before, change)

  // What it had is still there, and each new entry is under its own id.
  prove every other, item in before.sources { after.sources.get(other) == item }

  prove every at, entry in fresh { effects.is_entered(after, id, entry) } by {
    prove after.sources.get(SourceId(before.next_id + at))
      == source.from_entry(id, before.directories[id], entry)
  }

  prove every entry: PageEntry {
    if paste.read_alone(page).has(:new_entry(entry)) { effects.is_entered(after, id, entry) }
  }
}

// However an entry is corrected, its line counts as already entered until it's removed.
pub proof fn a_pasted_line_stays_entered(before: Archive, change: Change, id: SourceId) {
  require before.sources.has(id)

  spec item = before.sources[id]

  claim if item.origin is some(origin)
      and change != :remove_source(id)
      and change != :remove_directory(origin.directory) {
    effects.is_entered(before.after(change), origin.directory, PageEntry {
      title: origin.pasted_title,
      address: item.address,
      borrowed: origin.borrowed,
    })
  }
}

// An entry is placed as an ordinary source is that has the directory's date, and the entry's full
// wording for its address. They need only have the same reading and decision, if they have any.
pub proof fn an_entry_is_placed_as_a_single_source(
  archive: Archive,
  places: Gazetteer,
  id: SourceId,
  single: Source,
) {
  require archive.sources.has(id)

  spec entry = archive.sources[id]

  require entry.origin is some(origin)
    and single.address == borrowing.full_wording(entry.address, origin.borrowed)
    and single.details.date == archive.directories[origin.directory].date
  require single.origin is none
  require single.details.read_as == entry.details.read_as and single.decision == entry.decision

  claim if placement.place(places, entry) returns one
      and placement.place(places, single) returns other {
    one == other
  }
}
