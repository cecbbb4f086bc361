// Turns what's chosen in a decision's form into a change.
import ../rules/archive { Archive, Change, Ticked }
import ../rules/fitting
import ../rules/gazetteer { Gazetteer }
import ../rules/placement
import ../rules/source { Decision, Source, SourceId }
import ../rules/town { BuildingId }

// `marked` has the sources that the form has marked as not fitting the building.
pub data DecisionDraft {
  opened: SourceId,
  ticked: List<SourceId>,
  building: BuildingId,
  reason: Text,
  marked: Set<SourceId>,
}

pub fn DecisionDraft.finish(self, archive: Archive, places: Gazetteer) -> Change {
  // This follows from the next claim, but `recording_files_just_what_was_ticked` isn't proved
  // without it.
  claim result is :decide(_, decision, others)
    and decision.building == @building
    and decision.reason == @reason
    and every _, its_own in others {
      its_own.decision.building == @building and its_own.decision.reason == @reason
    }

  // Each source gets the decision that it would have got alone, since where its address leads
  // depends on its own date.
  claim result is :decide(id, decision, others)
    and id == @opened
    and decision == placement.choose(places, archive.sources[id], @building, @reason)
    and (every other: SourceId { others.has(other) == @ticked.has(other) })
    and every other, its_own in others {
      archive.sources.get(other) is some(item)
        and its_own.decision == placement.choose(places, item, @building, @reason)
        and its_own.is_marked == @marked.has(other)
    }

  var others = Map<SourceId, Ticked>()
  for id in @ticked {
    its_own = placement.choose(places, archive.sources[id], @building, @reason)
    others[id] = Ticked { decision: its_own, is_marked: @marked.has(id) }
  }

  decision = placement.choose(places, archive.sources[@opened], @building, @reason)
  :decide(@opened, decision, others)
}

// `shown` is the archive that the form last heard of, and `newest` is what's saved by now, after
// whatever other tabs have done.
pub proof fn recording_files_just_what_was_ticked(
  draft: DecisionDraft,
  shown: Archive,
  places: Gazetteer,
  newest: Archive,
) {
  // No other source changes, and a ticked one never loses a decision.
  claim if draft.finish(shown, places) returns change and newest.after(change) returns saved {
    every id: SourceId {
      if id != draft.opened
          and (not draft.ticked.has(id) or newest.sources.get(id)?.decision is not none) {
        saved.sources.get(id) == newest.sources.get(id)
      }
    }
  }

  // Either nothing changes, or they're all filed as was asked, and only their decisions change.
  claim if draft.finish(shown, places) returns change and newest.after(change) returns saved {
    identical(saved, newest) or every id: SourceId {
      if id == draft.opened or draft.ticked.has(id) {
        newest.sources.get(id) is some(was)
          and saved.sources.get(id) is some(now)
          and now == Source { ..was, decision: now.decision }
          and now.decision is some(made)
          and made.building == draft.building
          and made.reason == draft.reason
      }
    }
  }

  // A ticked source is never filed where it doesn't fit, unless the form has marked it.
  claim if draft.finish(shown, places) returns change
      and newest.after(change) returns saved
      and Gazetteer(newest.town) returns newest_places {
    identical(saved, newest) or every id in draft.ticked {
      draft.marked.has(id) or fitting.fits(newest_places, newest.sources[id], draft.building)
    }
  }
}
