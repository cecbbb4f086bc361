// Says when the archive refuses a change, and what each record is after one that it accepts. These
// are only for claims, and share no code with the archive, so that a slip there can't hide.
import ./archive { Archive, Change, Ticked }
import ./directory { Directory, DirectoryId, PageEntry }
import ./fitting
import ./gazetteer { Gazetteer }
import ./source { Decision, Details, Origin, Source, SourceId }
import ./town { Building, BuildingId, Renumbering, RenumberingId, Street, StreetId }

pub spec fn is_allowed(before: Archive, change: Change) -> Bool {
  town = before.town
  match change {
    :add_entries(id, entries) => before.directories.has(id)
      and entries.all_distinct(entry => entry)
      and every entry in entries { not is_entered(before, id, entry) }
    :revise_source(id, _) => before.sources.has(id)
    :decide(id, decision, ticked) => can_take(before, id, decision)
      and every other, its_own in ticked {
        can_take(before, other, its_own.decision)
          and before.sources.get(other)?.decision is none
          and fits_or_is_marked(before, other, its_own)
      }
    :save_directory(some(id), _) => before.directories.has(id)
    :save_street(some(id), _) => town.streets.has(id)
    :remove_street(id) => every _, building in town.buildings { building.street != id }
    :save_building(none, building) => town.streets.has(building.street)
    :save_building(some(id), building) => town.buildings.get(id)?.street == building.street
    :save_renumbering(existing, renumbering) => town.streets.has(renumbering.street)
      and if existing is some(id) { town.renumberings.has(id) }
    else => true
  }
}

// Whether the source and the building are both recorded, and it could have been built by then.
pub spec fn can_take(before: Archive, id: SourceId, decision: Decision) -> Bool {
  before.sources.get(id) is some(item)
    and before.town.buildings.get(decision.building) is some(building)
    and building.built.span.first <= item.details.date.span.last
}

pub spec fn fits_or_is_marked(before: Archive, id: SourceId, ticked: Ticked) -> Bool {
  opaque

  ticked.is_marked
    or (before.sources.get(id) is some(item)
      and fitting.fits(Gazetteer(before.town), item, ticked.decision.building))
}

pub spec fn is_entered(archive: Archive, id: DirectoryId, entry: PageEntry) -> Bool {
  any _, item in archive.sources { stands_for(item, id, entry) }
}

// Whether a source is in the directory, with the same title, address and borrowed words. The title
// may be the one that it was pasted with.
pub spec fn stands_for(item: Source, id: DirectoryId, entry: PageEntry) -> Bool {
  item.origin is some(origin)
    and origin.directory == id
    and origin.borrowed == entry.borrowed
    and (item.details.title == entry.title or origin.pasted_title == entry.title)
    and item.address == entry.address
}

pub spec fn records_added(change: Change) -> Int {
  match change {
    :add_entries(_, entries) => entries.size
    :add_source(_, _)
      | :save_directory(none, _)
      | :save_street(none, _)
      | :save_building(none, _)
      | :save_renumbering(none, _) => 1
    else => 0
  }
}

pub spec fn source_after(before: Archive, change: Change, id: SourceId) -> Source? {
  if change is :add_source(address, details) and Int(id) == before.next_id {
    return Source { address, details }
  }

  // The entries take the next ids, in their order.
  if change is :add_entries(named, entries)
      and before.directories.get(named) is some(book)
      and 0 <= Int(id) - before.next_id < entries.size {
    entry = entries[Int(id) - before.next_id]
    return Source {
      address: entry.address,
      details: Details {
        kind: :directory,
        title: entry.title,
        date: book.date,
        shelf_mark: book.shelf_mark,
      },
      origin: Origin { directory: named, borrowed: entry.borrowed, pasted_title: entry.title },
    }
  }

  was = before.sources.get(id) else return none
  match change {
    :revise_source(named, details) if named == id and was.origin is none => Source {
      ..was,
      details,
    }
    :revise_source(named, details) if named == id => Source {
      ..was,
      details: Details { ..details, date: was.details.date, shelf_mark: was.details.shelf_mark },
    }
    :decide(named, decision, _) if named == id => Source { ..was, decision }
    :decide(_, _, ticked) if ticked.has(id) => Source { ..was, decision: ticked[id].decision }
    :reopen(named) if named == id => Source { ..was, decision: none }
    :remove_source(named) if named == id => none
    :save_directory(some(named), book) if was.origin?.directory == named => Source {
      ..was,
      details: Details { ..was.details, date: book.date, shelf_mark: book.shelf_mark },
    }
    :remove_directory(named) if was.origin?.directory == named => none
    else => was
  }
}

pub spec fn directory_after(before: Archive, change: Change, id: DirectoryId) -> Directory? {
  match change {
    :save_directory(named, book) if (named else DirectoryId(before.next_id)) == id => book
    :remove_directory(named) if named == id => none
    else => before.directories.get(id)
  }
}

pub spec fn street_after(before: Archive, change: Change, id: StreetId) -> Street? {
  match change {
    :save_street(named, street) if (named else StreetId(before.next_id)) == id => street
    :remove_street(named) if named == id => none
    else => before.town.streets.get(id)
  }
}

pub spec fn building_after(before: Archive, change: Change, id: BuildingId) -> Building? {
  match change {
    :save_building(named, building) if (named else BuildingId(before.next_id)) == id => building
    :remove_building(named) if named == id => none
    else => before.town.buildings.get(id)
  }
}

// Whether `now` is what a change should leave of a renumbering.
pub spec fn is_renumbering_after(
  before: Archive,
  change: Change,
  id: RenumberingId,
  now: Renumbering?,
) -> Bool {
  if change is :save_renumbering(named, saved)
      and (named else RenumberingId(before.next_id)) == id {
    return now is some(kept) and has_same_heading(kept, saved) and every building: BuildingId {
      kept.numbers.get(building)
        == if before.town.buildings.get(building)?.street == saved.street {
          saved.numbers.get(building)
        } else {
          none
        }
    }
  }

  was = before.town.renumberings.get(id) else return now is none
  match change {
    :remove_renumbering(named) if named == id => now is none
    :remove_street(street) if street == was.street => now is none
    :remove_building(removed) => now is some(kept)
      and has_same_heading(kept, was)
      and every building: BuildingId {
        kept.numbers.get(building)
          == if building == removed { none } else { was.numbers.get(building) }
      }
    else => now == was
  }
}

spec fn has_same_heading(one: Renumbering, other: Renumbering) -> Bool {
  one.street == other.street and one.date == other.date and one.note == other.note
}
