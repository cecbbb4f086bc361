// Everything that the history room keeps, and the only ways in which it can change.
import json { Json }
import ./directory { Directory, DirectoryId, PageEntry }
import ./effects
import ./fitting
import ./gazetteer { Gazetteer }
import ./lookup
import ./placement
import ./source { Decision, Details, Source, SourceId }
import ./town { Building, BuildingId, Renumbering, RenumberingId, Street, StreetId, Town }

// Records of every kind take their ids from `next_id`, so a removed one's is never used again.
pub type Archive {
  pub readonly town: Town,
  pub readonly sources: Map<SourceId, Source>,
  pub readonly directories: Map<DirectoryId, Directory> = Map(),
  pub readonly next_id: Int,
}
  claim every id, _ in @directories { Int(id) < @next_id }
  claim every id, _ in @sources { Int(id) < @next_id }
  claim every id, _ in @town.streets { Int(id) < @next_id }
  claim every id, _ in @town.buildings { Int(id) < @next_id }
  claim every id, _ in @town.renumberings { Int(id) < @next_id }
  claim every _, building in @town.buildings { @town.streets.has(building.street) }
  // An entry always has its directory's date and shelf mark.
  claim every _, item in @sources {
    if item.origin is some(origin) {
      @directories.get(origin.directory) is some(book)
        and item.details.date == book.date
        and item.details.shelf_mark == book.shelf_mark
    }
  }

pub Archive is Json

// A ticked source's own decision. `is_marked` is whether the form said that it doesn't fit.
pub data Ticked { decision: Decision, is_marked: Bool }

// A `save` with no id adds a record. Only the two that add sources have an address or borrowed
// words, so neither can be rewritten. `ticked` has the sources that are decided along with the
// first.
pub type Change =
  | add_source(address: Text, details: Details)
  | add_entries(DirectoryId, List<PageEntry>)
  | revise_source(SourceId, Details)
  | remove_source(SourceId)
  | decide(SourceId, Decision, ticked: Map<SourceId, Ticked>)
  | reopen(SourceId)
  | save_directory(DirectoryId?, Directory)
  | remove_directory(DirectoryId)
  | save_street(StreetId?, Street)
  | remove_street(StreetId)
  | save_building(BuildingId?, Building)
  | remove_building(BuildingId)
  | save_renumbering(RenumberingId?, Renumbering)
  | remove_renumbering(RenumberingId)

pub table Refusal | message: Str {
  missing         | "That record is no longer in the index."
  already_entered | "One of those entries is already in the directory, so none was added."
  already_decided | "A source that you ticked has since been decided, so nothing was filed."
  unmarked_misfit | "A source that you ticked no longer fits that building, so nothing was filed."
  not_yet_built   | "That building wasn't yet built at the date of this source."
  street_in_use   | "A street can't be removed while it has buildings."
  other_street    | "A building can't be moved to another street."
}

// This isn't a claim on Archive, which would make records that were saved without it unreadable.
pub spec fn numbers_own_buildings(town: Town) -> Bool {
  every _, renumbering in town.renumberings {
    every id, _ in renumbering.numbers { town.buildings.get(id)?.street == renumbering.street }
  }
}

pub fn Archive.new() -> Archive { Archive { town: Town {}, sources: Map(), next_id: 1 } }

pub fn Archive.apply(edit self, change: Change) {
  // An address is stored exactly as it's given. It stays so, and so do an entry's directory and
  // borrowed words, until the source or its directory is removed.
  claim if change is :add_source(address, _) {
    succeeds and @sources.get(SourceId(old @next_id))?.address == address
  }

  claim every id, before in old @sources {
    change == :remove_source(id)
      or (before.origin is some(origin) and change == :remove_directory(origin.directory))
      or (@sources.get(id) is some(after)
        and after.address == before.address
        and after.origin == before.origin)
  }

  // A decision is made or withdrawn only by someone who means to, and never by a correction.
  claim every id, after in @sources {
    after.decision == (old @sources).get(id)?.decision
      or change == :reopen(id)
      or (change is :decide(decided, _, ticked) and (decided == id or ticked.has(id)))
  }

  // Deciding one source never costs another its decision, even if that one is ticked.
  claim if change is :decide(decided, _, _) {
    every id, before in old @sources {
      id == decided or before.decision is none or @sources.get(id) == before
    }
  }

  // A building stays on one street, and no renumbering comes to number a building of another.
  claim every id, before in old @town.buildings {
    change == :remove_building(id) or @town.is_on(id, before.street)
  }

  claim if numbers_own_buildings(old @town) { numbers_own_buildings(@town) }

  // Every fair change is made, just as it was asked for, and touches no other record.
  claim succeeds == effects.is_allowed(old self, change)
  claim if fails { identical(self, old self) }
  claim if succeeds {
    every id: SourceId {
      @sources.get(id) == effects.source_after(old self, change, id)
    }
  }

  claim if succeeds {
    every id: DirectoryId {
      @directories.get(id) == effects.directory_after(old self, change, id)
    }
  }

  claim if succeeds {
    every id: StreetId {
      @town.streets.get(id) == effects.street_after(old self, change, id)
    }
  }

  claim if succeeds {
    every id: BuildingId {
      @town.buildings.get(id) == effects.building_after(old self, change, id)
    }
  }

  claim if succeeds {
    every id: RenumberingId {
      effects.is_renumbering_after(old self, change, id, @town.renumberings.get(id))
    }
  }

  // No id is given out twice, so a decision for a removed building can't pass to a new one.
  claim @next_id == old @next_id + if succeeds { effects.records_added(change) } else { 0 }

  match change {
    :add_source(address, details) => {
      id = SourceId(@take_id())
      @sources[id] = Source { address, details }
    }
    :add_entries(id, entries) => @add_entries(id, entries)
    :revise_source(id, details) => {
      item = @sources.get(id) else fail Refusal.missing
      @sources[id].details = @as_kept(item, details)
    }
    :remove_source(id) => @sources.retain((other, _) => other != id)
    :decide(id, decision, ticked) => @decide(id, decision, ticked)
    :reopen(id) => if edit @sources.get(id) is some(found) { found.decision = none }
    :save_directory(id, book) => @save_directory(id, book)
    :remove_directory(id) => {
      @sources.retain((_, item) => not item.is_in(id))
      @directories.retain((other, _) => other != id)
    }
    :save_street(id, street) => @save_street(id, street)
    :remove_street(id) => @remove_street(id)
    :save_building(id, building) => @save_building(id, building)
    :remove_building(id) => @remove_building(id)
    :save_renumbering(id, renumbering) => @save_renumbering(id, renumbering)
    :remove_renumbering(id) => @town.renumberings.retain((other, _) => other != id)
  }
}

// Returns the archive as a change would leave it. One that would be refused leaves it as it is.
pub fn Archive.after(self, change: Change) -> Archive {
  var changed = copy self
  changed.apply(change) catch _ { return copy self }
  changed
}

// This is how the page saves a change. It returns the archive as it was, for Undo.
pub fn Archive.save(edit self, change: Change) -> Archive {
  // What's saved is just what the preview was worked out from.
  claim identical(self, (old self).after(change))
  claim succeeds == effects.is_allowed(old self, change)
  claim if succeeds { identical(result, old self) }

  untouched = copy self
  @apply(change)
  untouched
}

// Whether a form's change would replace something that's no longer as it was in `seen`, the archive
// that the form was opened on. A record that has gone has nothing to lose.
pub fn Archive.would_overwrite(self, seen: Archive, change: Change) -> Bool {
  match change {
    :revise_source(id, _) => @sources.get(id) is some(now)
      and not (seen.sources.get(id) is some(was) and @as_kept(now, was.details) == now.details)
    :decide(id, _, _) =>
      @sources.get(id)?.decision is some(now) and seen.sources.get(id)?.decision != now
    :save_directory(some(id), _) =>
      @directories.get(id) is some(now) and seen.directories.get(id) != now
    :save_street(some(id), _) =>
      @town.streets.get(id) is some(now) and seen.town.streets.get(id) != now
    :save_building(some(id), _) =>
      @town.buildings.get(id) is some(now) and seen.town.buildings.get(id) != now
    :save_renumbering(some(id), _) =>
      @town.renumberings.get(id) is some(now) and seen.town.renumberings.get(id) != now
    else => false
  }
}

// Returns what to save when Undo, Redo or a backup brings back other records. The ids that have
// been given out stay used, since a link, or a form in another tab, may still have one.
pub fn Archive.replaced_by(self, other: Archive) -> Archive {
  claim identical(result.town, other.town) and identical(result.sources, other.sources)
  claim identical(result.directories, other.directories)
  claim result.next_id >= @next_id and result.next_id >= other.next_id

  Archive { ..other, next_id: max(@next_id, other.next_id) }
}

// A directory's entries, in the order entered.
pub fn Archive.entries_in(self, id: DirectoryId) -> List<SourceId> {
  claim every other: SourceId {
    result.has(other) == (@sources.get(other)?.origin?.directory == id)
  }

  @sources.keys().filter(other => @sources[other].is_in(id))
}

// What a directory has already, for a page to be compared with.
pub fn Archive.entered(self, id: DirectoryId) -> Set<PageEntry> {
  claim every entry: PageEntry { result.has(entry) == effects.is_entered(self, id, entry) }

  var found = Set<PageEntry>()
  for _, item in @sources {
    invariant every entry: PageEntry {
      found.has(entry) == any other, done in @sources {
        not _rest.has(other) and effects.stands_for(done, id, entry)
      }
    }

    if item.origin is some(origin) and origin.directory == id {
      found.add(item.as_entry())
      found.add(PageEntry { ..item.as_entry(), title: origin.pasted_title })
    }
  }

  found
}

// Whatever a form sends for an entry's date and shelf mark, they stay its directory's.
fn Archive.as_kept(self, item: Source, details: Details) -> Details {
  if item.origin is some(origin) { details.within(@directories[origin.directory]) } else { details }
}

fn Archive.take_id(edit self) -> Int {
  @next_id += 1
  @next_id - 1
}

// Another tab may have added some of them since they were previewed, and then none is added.
fn Archive.add_entries(edit self, id: DirectoryId, entries: [PageEntry]) {
  book = @directories.get(id) else fail Refusal.missing
  if not are_all_new(entries, @entered(id)) { fail Refusal.already_entered }
  file_entries(edit @sources, @next_id, id, book, entries)
  @next_id += entries.size
}

fn are_all_new(entries: [PageEntry], entered: Set<PageEntry>) -> Bool {
  claim result
    == (entries.all_distinct(entry => entry) and every entry in entries { not entered.has(entry) })

  var seen = Set<PageEntry>()
  for at, entry in entries {
    invariant every other: PageEntry { seen.has(other) == entries[..at].has(other) }
    invariant entries[..at].all_distinct(other => other)

    if entered.has(entry) or seen.has(entry) { return false }
    seen.add(entry)
  }

  true
}

fn file_entries(
  edit sources: Map<SourceId, Source>,
  first_id: Int,
  id: DirectoryId,
  book: Directory,
  entries: [PageEntry],
) {
  claim every filed: SourceId {
    sources.get(filed)
      == if 0 <= Int(filed) - first_id < entries.size {
        some(source.from_entry(id, book, entries[Int(filed) - first_id]))
      } else {
        (old sources).get(filed)
      }
  }

  for at, entry in entries {
    invariant every filed: SourceId {
      sources.get(filed)
        == if 0 <= Int(filed) - first_id < at {
          some(source.from_entry(id, book, entries[Int(filed) - first_id]))
        } else {
          (old sources).get(filed)
        }
    }

    sources[SourceId(first_id + at)] = source.from_entry(id, book, entry)
  }
}

// Another tab may have decided or removed a ticked source meanwhile, or made it stop fitting, and
// then none is filed.
fn Archive.decide(edit self, id: SourceId, decision: Decision, ticked: Map<SourceId, Ticked>) {
  claim succeeds == effects.is_allowed(old self, :decide(id, decision, ticked))
  claim identical(self, Archive { ..old self, sources: @sources })
  claim if fails { identical(self, old self) }
  claim if succeeds {
    every other: SourceId {
      @sources.get(other) == effects.source_after(old self, :decide(id, decision, ticked), other)
    }
  }

  @check_decision(id, decision)
  for other, its_own in ticked {
    @check_decision(other, its_own.decision)
    if @sources[other].decision is not none { fail Refusal.already_decided }
  }

  if @has_unmarked_misfit(ticked) { fail Refusal.unmarked_misfit }
  file_decisions(edit @sources, ticked)
  @sources[id].decision = decision
}

fn Archive.has_unmarked_misfit(self, ticked: Map<SourceId, Ticked>) -> Bool {
  claim result == any id, its_own in ticked { not effects.fits_or_is_marked(self, id, its_own) }

  if ticked.is_empty() { return false }
  places = Gazetteer(@town)
  for id, its_own in ticked {
    if its_own.is_marked { continue }
    item = @sources[id]
    listed = lookup.candidates(places, item.reading(places), item.details.date.span)
    if fitting.is_misfit(places, item, listed, its_own.decision.building) { return true }
  }

  false
}

fn file_decisions(edit sources: Map<SourceId, Source>, ticked: Map<SourceId, Ticked>) {
  claim every id: SourceId {
    sources.get(id)
      == if (old sources).get(id) is some(was) and ticked.get(id) is some(its_own) {
        some(Source { ..was, decision: its_own.decision })
      } else {
        (old sources).get(id)
      }
  }

  for id, edit item in sources {
    if ticked.get(id) is some(its_own) { item.decision = its_own.decision }
  }
}

fn Archive.check_decision(self, id: SourceId, decision: Decision) {
  span = (@sources.get(id) else fail Refusal.missing).details.date.span
  if not @town.buildings.has(decision.building) { fail Refusal.missing }
  if not placement.could_be_built(@town, decision.building, span) { fail Refusal.not_yet_built }
}

fn Archive.save_directory(edit self, existing: DirectoryId?, book: Directory) {
  if existing is some(known) and not @directories.has(known) { fail Refusal.missing }
  id = existing else DirectoryId(@take_id())
  @directories[id] = book
  redate_entries(edit @sources, id, book)
}

fn redate_entries(edit sources: Map<SourceId, Source>, id: DirectoryId, book: Directory) {
  claim every other: SourceId {
    sources.get(other)
      == if (old sources).get(other) is some(was) and was.is_in(id) {
        some(Source { ..was, details: was.details.within(book) })
      } else {
        (old sources).get(other)
      }
  }

  for _, edit item in sources {
    if item.is_in(id) { item.details = item.details.within(book) }
  }
}

fn Archive.save_street(edit self, existing: StreetId?, street: Street) {
  if existing is some(known) and not @town.streets.has(known) { fail Refusal.missing }
  id = existing else StreetId(@take_id())
  @town.streets[id] = street
}

fn Archive.remove_street(edit self, id: StreetId) {
  if @town.buildings.any((_, building) => building.street == id) { fail Refusal.street_in_use }
  @town.streets.retain((other, _) => other != id)
  @town.renumberings.retain((_, renumbering) => renumbering.street != id)
}

fn Archive.save_building(edit self, existing: BuildingId?, building: Building) {
  if existing is some(known) and not @town.buildings.has(known) { fail Refusal.missing }
  if not @town.streets.has(building.street) { fail Refusal.missing }
  if existing is some(known) and not @town.is_on(known, building.street) {
    fail Refusal.other_street
  }

  id = existing else BuildingId(@take_id())
  @town.buildings[id] = building
}

// A decision for the building is kept, and shows as set aside, so that someone sees to it.
fn Archive.remove_building(edit self, id: BuildingId) {
  @town.buildings.retain((other, _) => other != id)
  forget_building(edit @town.renumberings, id)

  // The numbers that are left are all for buildings that are left.
  prove every _, renumbering in @town.renumberings { not renumbering.numbers.has(id) }
  prove if numbers_own_buildings(old @town) { numbers_own_buildings(@town) }
}

fn forget_building(edit renumberings: Map<RenumberingId, Renumbering>, id: BuildingId) {
  claim every other: RenumberingId { renumberings.has(other) == (old renumberings).has(other) }
  claim every other, now in renumberings {
    (old renumberings).get(other) is some(was)
      and now.street == was.street
      and now.date == was.date
      and now.note == was.note
      and every building: BuildingId {
        now.numbers.get(building) == if building == id { none } else { was.numbers.get(building) }
      }
  }

  for _, edit renumbering in renumberings { renumbering.numbers.retain((other, _) => other != id) }
}

// Another tab may have removed a building since the form was opened, and its number is dropped.
fn Archive.save_renumbering(edit self, existing: RenumberingId?, renumbering: Renumbering) {
  if existing is some(known) and not @town.renumberings.has(known) { fail Refusal.missing }
  if not @town.streets.has(renumbering.street) { fail Refusal.missing }
  numbers = renumbering.numbers.filter((building, _) => @town.is_on(building, renumbering.street))
  id = existing else RenumberingId(@take_id())
  @town.renumberings[id] = Renumbering { ..renumbering, numbers }
}
