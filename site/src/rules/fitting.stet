// Says which sources don't belong under a building that's chosen for another.
import ./gazetteer { Gazetteer }
import ./placement
import ./source { Source }
import ./town { BuildingId }

// Whether the building may not have gone by the source's earliest year, and the address leads
// either to it or nowhere.
pub spec fn fits(places: Gazetteer, item: Source, id: BuildingId) -> Bool {
  (if places.town.buildings.get(id)?.demolished is some(end) {
    item.details.date.span.first <= end.span.last
  })
    and (placement.leads_to(places, item, id)
      or every other: BuildingId { not placement.leads_to(places, item, other) })
}
