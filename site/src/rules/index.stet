// The index proper: where every source is placed. It's worked out afresh from the archive after
// each change, and is never stored.
import ./archive { Archive, Change }
import ./gazetteer { Gazetteer }
import ./placement { Placement }
import ./source { SourceId }
import ./town { BuildingId }

pub data PlacedSource { key source: SourceId, placement: Placement }

// The sources are in order of date.
pub type Index { pub readonly places: Gazetteer, pub readonly sources: List<PlacedSource> }
  // No source is here twice, so none is counted twice or placed in two ways.
  claim @sources.all_distinct(placed => placed.source)

pub fn Index.of(archive: Archive) -> Index {
  // Every source is in the index, and each is placed by the rules.
  claim result.places.town == archive.town
  claim every id, _ in archive.sources {
    any placed in result.sources { placed.source == id }
  }

  claim every placed in result.sources {
    archive.sources.get(placed.source) is some(found)
      and placed.placement == placement.place(result.places, found)
  }

  claim every at in 1..result.sources.size {
    archive.sources[result.sources[at - 1].source].details.date.span.middle()
      <= archive.sources[result.sources[at].source].details.date.span.middle()
  }

  places = Gazetteer(archive.town)
  ids = archive.sources.keys().sorted_by(id => archive.sources[id].details.date.span.middle())
  sources = ids.map(id => PlacedSource {
    source: id,
    placement: placement.place(places, archive.sources[id]),
  })

  // The ids are a Map's keys, so they differ. Saying so keeps this proof short.
  prove ids.all_distinct(id => id)
  prove every at in 0..sources.size { sources[at].source == ids[at] }

  Index { places, sources }
}

pub fn Index.placement_of(self, id: SourceId) -> Placement? {
  claim every found: Placement {
    (result == found) == @sources.has(PlacedSource { source: id, placement: found })
  }

  @sources.first_where(placed => placed.source == id)?.placement
}

// The sources that are waiting in To decide.
pub fn Index.undecided(self) -> List<PlacedSource> {
  claim every placed: PlacedSource {
    result.has(placed) == (@sources.has(placed) and placed.placement.needs_decision())
  }

  claim result.all_distinct(placed => placed.source)

  @sources.filter(placed => placed.placement.needs_decision())
}

// A building's sources. Those that someone has decided count as certain.
pub data Dossier { certain: List<PlacedSource>, possible: List<PlacedSource> }

pub fn Index.dossier(self, id: BuildingId) -> Dossier {
  claim every placed: PlacedSource {
    (result.certain.has(placed) or result.possible.has(placed))
      == (@sources.has(placed) and placed.placement.buildings.has(id))
  }

  claim every placed in result.certain { placed.placement.status is :certain | :decided }
  claim every placed in result.possible { placed.placement.status is not :certain | :decided }
  claim result.certain.all_distinct(placed => placed.source)
  claim result.possible.all_distinct(placed => placed.source)

  listed = @sources.filter(placed => placed.placement.buildings.has(id))
  Dossier {
    certain: listed.filter(placed => placed.placement.is_settled()),
    possible: listed.filter(placed => not placed.placement.is_settled()),
  }
}

pub data Move { key source: SourceId, from: Placement, to: Placement }

// Returns the sources that a correction would place differently.
pub fn moves(before: Index, after: Index) -> List<Move> {
  claim every move: Move {
    result.has(move)
      == (before.sources.has(PlacedSource { source: move.source, placement: move.from })
        and after.placement_of(move.source) == move.to
        and move.from != move.to)
  }

  claim result.all_distinct(move => move.source)

  before.sources.filter_map(placed => {
    to = try after.placement_of(placed.source)
    if to == placed.placement { return none }
    Move { source: placed.source, from: placed.placement, to }
  })
}

// Returns the index as a change would leave it. One that would be refused leaves it as it is.
pub fn Index.after(archive: Archive, change: Change) -> Index { Index.of(archive.after(change)) }

// A preview shows a source just if saving would place it differently, and shows both places right.
pub proof fn the_preview_is_what_saving_gives(archive: Archive, change: Change, move: Move) {
  spec saved = archive.after(change)

  claim if Index.of(archive) returns before and Index.after(archive, change) returns after {
    moves(before, after).has(move)
      == (archive.sources.get(move.source) is some(was)
        and saved.sources.get(move.source) is some(now)
        and move.from == placement.place(Gazetteer(archive.town), was)
        and move.to == placement.place(Gazetteer(saved.town), now)
        and move.from != move.to)
  }
}
