// Turns what's chosen in a decision's form into a change.
import ../rules/archive { Archive, Change }
import ../rules/gazetteer { Gazetteer }
import ../rules/placement
import ../rules/source { SourceId }
import ../rules/town { BuildingId }

pub data DecisionDraft {
  opened: SourceId,
  ticked: List<SourceId>,
  building: BuildingId,
  reason: Text,
}

pub fn DecisionDraft.finish(self, records: Archive, places: Gazetteer) -> Change {
  // Each source gets the decision that it would have got alone, since where its address leads
  // depends on its own date.
  claim result is :decide(id, decision, others)
    and id == @opened
    and decision == placement.choose(places, records.sources[id], @building, @reason)
    and (every other: SourceId { others.has(other) == @ticked.has(other) })
    and every other, its_own in others {
      its_own == placement.choose(places, records.sources[other], @building, @reason)
    }

  decision = placement.choose(places, records.sources[@opened], @building, @reason)
  others =
    Map.of(@ticked, id => (id, placement.choose(places, records.sources[id], @building, @reason)))
  :decide(@opened, decision, others)
}
