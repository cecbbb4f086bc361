// The index proper: where every source is placed. It's worked out afresh from the archive after
// each change, and is never stored.
import ./archive { Archive, Change }
import ./gazetteer { Gazetteer }
import ./placement { Placement }
import ./source { SourceId }
import ./town { BuildingId }

pub data Entry { key source: SourceId, placement: Placement }

// The entries are in order of their sources' dates.
pub type Index { pub readonly places: Gazetteer, pub readonly entries: List<Entry> }
  // No source has two entries, so none is counted twice or placed in two ways.
  claim @entries.all_distinct(entry => entry.source)

pub fn Index.of(records: Archive) -> Index {
  // Every source has an entry, and every entry is placed by the rules.
  claim result.places.town == records.town
  claim every id, _ in records.sources {
    any entry in result.entries { entry.source == id }
  }

  claim every entry in result.entries {
    records.sources.get(entry.source) is some(found)
      and entry.placement == placement.place(result.places, found)
  }

  claim every at in 1..result.entries.size {
    records.sources[result.entries[at - 1].source].details.date.span.middle()
      <= records.sources[result.entries[at].source].details.date.span.middle()
  }

  places = Gazetteer(records.town)
  ids = records.sources.keys().sorted_by(id => records.sources[id].details.date.span.middle())
  entries =
    ids.map(id => Entry { source: id, placement: placement.place(places, records.sources[id]) })

  // The ids are a Map's keys, so they differ. Saying so keeps this proof short.
  prove ids.all_distinct(id => id)
  prove every at in 0..entries.size { entries[at].source == ids[at] }

  Index { places, entries }
}

pub fn Index.placement_of(self, id: SourceId) -> Placement? {
  claim every placed: Placement {
    (result == placed) == @entries.has(Entry { source: id, placement: placed })
  }

  @entries.first_where(entry => entry.source == id)?.placement
}

// The sources that are waiting in To decide.
pub fn Index.undecided(self) -> List<Entry> {
  claim every entry: Entry {
    result.has(entry) == (@entries.has(entry) and entry.placement.needs_decision())
  }

  claim result.all_distinct(entry => entry.source)

  @entries.filter(entry => entry.placement.needs_decision())
}

// A building's sources. Those that someone has decided count as certain.
pub data Dossier { certain: List<Entry>, possible: List<Entry> }

pub fn Index.dossier(self, id: BuildingId) -> Dossier {
  claim every entry: Entry {
    (result.certain.has(entry) or result.possible.has(entry))
      == (@entries.has(entry) and entry.placement.buildings.has(id))
  }

  claim every entry in result.certain { entry.placement.status is :certain | :decided }
  claim every entry in result.possible { entry.placement.status is not :certain | :decided }
  claim result.certain.all_distinct(entry => entry.source)
  claim result.possible.all_distinct(entry => entry.source)

  listed = @entries.filter(entry => entry.placement.buildings.has(id))
  Dossier {
    certain: listed.filter(entry => entry.placement.is_settled()),
    possible: listed.filter(entry => not entry.placement.is_settled()),
  }
}

pub data Move { key source: SourceId, from: Placement, to: Placement }

// Returns the sources that a correction would place differently.
pub fn moves(before: Index, after: Index) -> List<Move> {
  claim every move: Move {
    result.has(move)
      == (before.entries.has(Entry { source: move.source, placement: move.from })
        and after.placement_of(move.source) == move.to
        and move.from != move.to)
  }

  claim result.all_distinct(move => move.source)

  before.entries.filter_map(entry => {
    to = try after.placement_of(entry.source)
    if to == entry.placement { return none }
    Move { source: entry.source, from: entry.placement, to }
  })
}

// Returns the index as a change would leave it. One that would be refused leaves it as it is.
pub fn Index.after(records: Archive, change: Change) -> Index { Index.of(records.after(change)) }

// A preview shows a source just if saving would place it differently, and shows both places right.
pub proof fn the_preview_is_what_saving_gives(records: Archive, change: Change, move: Move) {
  spec saved = records.after(change)

  claim if Index.of(records) returns before and Index.after(records, change) returns after {
    moves(before, after).has(move)
      == (records.sources.get(move.source) is some(was)
        and saved.sources.get(move.source) is some(now)
        and move.from == placement.place(Gazetteer(records.town), was)
        and move.to == placement.place(Gazetteer(saved.town), now)
        and move.from != move.to)
  }
}
