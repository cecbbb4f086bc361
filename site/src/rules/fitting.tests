import ./hamlet { bakery, forge }

fn mark_on(written: Str, when: Str, gone: Str, chosen: BuildingId) -> Mark? {
  var archive = hamlet.filed()
  var building = copy archive.town.buildings[forge]
  building.demolished = hamlet.date(gone)
  archive.apply(:save_building(forge, building))
  id = SourceId(archive.next_id)
  archive.apply(:add_source(written, hamlet.photo(written, when).details))
  marks(archive, Index.of(archive), chosen).get(id)
}

test "a building has surely gone only after the last year in which it could have" {
  expect mark_on("Nowhere", each("1929", "1929-50", "undated"), "the 1920s", forge) is none
  expect mark_on("Nowhere", each("1930", "after 1929"), "the 1920s", forge) == :misfit
}

test "a source that's listed only elsewhere doesn't fit, unless it's too early" {
  expect mark_on("4 High St", "1850-1900", "1924", bakery) == :misfit
  expect mark_on("4 Corn St", "1849", "1924", bakery) == :too_early
  expect mark_on("2-4 High St", "1900", "1924", bakery) is none
  expect mark_on("4 High St", "1900", "1924", BuildingId(99)) is none
}
