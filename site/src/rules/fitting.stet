// Says which sources don't belong under a building that's chosen for another.
import ./archive { Archive }
import ./gazetteer { Gazetteer }
import ./index { Index }
import ./placement
import ./source { Source, SourceId }
import ./town { BuildingId }

pub table Mark | label: Str {
  too_early    | "Too early"
  misfit       | "Doesn't fit"
}

// Whether the building may not have gone by the source's earliest year, and the address leads
// either to it or nowhere.
pub spec fn fits(places: Gazetteer, item: Source, id: BuildingId) -> Bool {
  opaque

  (if places.town.buildings.get(id)?.demolished is some(end) {
    item.details.date.span.first <= end.span.last
  })
    and (placement.leads_to(places, item, id)
      or every other: BuildingId { not placement.leads_to(places, item, other) })
}

// `listed` has the buildings that the source's address leads to.
pub fn is_misfit(places: Gazetteer, item: Source, listed: [BuildingId], id: BuildingId) -> Bool {
  // Asking that the reading returns only rules out running out of memory.
  claim if item.reading(places) returns _
      and (every other: BuildingId {
        listed.has(other) == placement.leads_to(places, item, other)
      }) {
    result == not fits(places, item, id)
  }

  had_gone = places.town.buildings.get(id)?.demolished is some(end)
    and end.span.last < item.details.date.span.first
  had_gone or not (listed.is_empty() or listed.has(id))
}

fn mark_of(places: Gazetteer, item: Source, listed: [BuildingId], id: BuildingId) -> Mark? {
  if not places.town.buildings.has(id) { return none }
  if not placement.could_be_built(places.town, id, item.details.date.span) { return :too_early }
  if is_misfit(places, item, listed, id) { :misfit } else { none }
}

// Returns what a decision's form marks the sources with. `indexed` is the index of `archive`.
pub fn marks(archive: Archive, indexed: Index, chosen: BuildingId) -> Map<SourceId, Mark> {
  claim every placed in indexed.sources {
    result.get(placed.source)
      == mark_of(indexed.places, archive.sources[placed.source], placed.placement.buildings, chosen)
  }

  var found = Map<SourceId, Mark>()
  for at, placed in indexed.sources {
    invariant every done in indexed.sources[..at] {
      found.get(done.source)
        == mark_of(indexed.places, archive.sources[done.source], done.placement.buildings, chosen)
    }

    invariant every later in indexed.sources[at..] { not found.has(later.source) }

    item = archive.sources[placed.source]
    if mark_of(indexed.places, item, placed.placement.buildings, chosen) is some(mark) {
      found[placed.source] = mark
    }
  }

  found
}

// Only a source with no decision is offered, so only those matter here.
pub proof fn what_does_not_belong_is_marked(archive: Archive, id: SourceId, chosen: BuildingId) {
  claim if Index.of(archive) returns indexed
      and marks(archive, indexed, chosen) returns marked
      and archive.sources.get(id) is some(item)
      and item.decision is none
      and archive.town.buildings.get(chosen) is some(building) {
    marked.get(id)
      == if item.details.date.span.last < building.built.span.first {
        some(Mark.too_early)
      } else if not fits(indexed.places, item, chosen) {
        some(Mark.misfit)
      } else {
        none
      }
  }
}
