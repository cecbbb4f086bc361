import ./hamlet { bakery, bell, bunting, cinema, dray, high_street, kemps, odds_and_evens, pike }
import ./paste

fn choice(building: BuildingId) -> Decision { Decision { building, reason: "", fitted: true } }

test "any address survives saving and reading back" (written: Text) {
  var archive = hamlet.filed()
  id = SourceId(archive.next_id)
  archive.apply(:add_source(written, hamlet.photo("", "1900").details))
  read_back = json.decode<Archive>(json.encode(archive))
  expect read_back == archive and read_back.sources[id].address == written
}

test "a source can't be given to a building that wasn't yet built" {
  var archive = hamlet.filed()
  expect archive.apply(:decide(dray, choice(cinema), Map())) fails Refusal.not_yet_built
  archive.apply(:decide(dray, choice(bakery), Map()))
  expect archive.sources[dray].decision == choice(bakery)
  archive.apply(:reopen(dray))
  expect archive == hamlet.filed()
}

test "a street is kept while it has buildings" {
  var archive = hamlet.filed()
  expect archive.apply(:remove_street(high_street)) fails Refusal.street_in_use
  for id in [bakery, bell, hamlet.forge, cinema] { archive.apply(:remove_building(id)) }
  archive.apply(:remove_street(high_street))
  expect archive.town.streets.size == 2 and archive.town.renumberings.is_empty()
}

test "a removed building leaves its renumberings, and can't be edited back" {
  var archive = hamlet.filed()
  archive.apply(:remove_building(bell))
  expect archive.town.renumberings[odds_and_evens].numbers.keys() == [bakery]
  stale = hamlet.town().buildings[bell]
  expect archive.apply(:save_building(bell, stale)) fails Refusal.missing
  expect archive.apply(:decide(bunting, choice(bell), Map())) fails Refusal.missing
}

test "a file whose next id would overwrite a source is refused" {
  damaged = json.encode(hamlet.filed()).replace(`"next_id":16`, `"next_id":15`)
  expect json.try_decode<Archive>(damaged) is none
}

test "a building can't be moved to another street, or numbered by one" {
  var archive = hamlet.filed()
  moved = Building { ..archive.town.buildings[bell], street: hamlet.station_road }
  expect archive.apply(:save_building(bell, moved)) fails Refusal.other_street

  var renumbering = hamlet.renumbered_in("1903")
  renumbering.numbers[each(hamlet.hotel, BuildingId(99))] = "7"
  archive.apply(:save_renumbering(odds_and_evens, renumbering))
  expect archive == hamlet.filed()
}

test "a backup keeps every field of a source, and of its decision" (
  written: Text,
  details: Details,
  reason: Text,
  fitted: Bool,
  led_to: List<BuildingId>?,
) {
  var archive = hamlet.filed()
  archive.apply(:decide(bunting, Decision { building: bell, reason, fitted, led_to }, Map()))
  archive.apply(:add_source(written, details))
  expect json.decode<Archive>(json.encode(archive)) == archive
}

test "a form for a record that has gone changes nothing" {
  var archive = hamlet.filed()
  gone = 99
  change: Change = each(
    :revise_source(SourceId(gone), archive.sources[dray].details),
    :decide(SourceId(gone), choice(bell), Map()),
    :save_directory(DirectoryId(gone), hamlet.with_directory().directories[kemps]),
    :add_entries(DirectoryId(gone), [PageEntry { title: "Pike", address: "2" }]),
    :save_street(StreetId(gone), archive.town.streets[high_street]),
    :save_building(none, hamlet.house(StreetId(gone), "1", "1900", "")),
    :save_renumbering(RenumberingId(gone), hamlet.renumbered_in("1903")),
    :save_renumbering(none, Renumbering { ..hamlet.renumbered_in("1903"), street: StreetId(gone) }),
  )
  expect archive.apply(change) fails Refusal.missing
  expect archive == hamlet.filed()
}

test "a decision from an older page isn't taken for one whose address led nowhere" {
  saved = `{"building":5,"reason":"","fitted":false}`
  decided =
    hamlet.filed().after(:decide(bunting, Decision { ..choice(bell), fitted: false }, Map()))
  expect json.encode(decided).contains(saved)
  expect json.decode<Archive>(json.encode(decided)).sources[bunting].decision?.led_to is none
}

test "a backup keeps a directory, and its entries in order" (
  book: Directory,
  entries: List<PageEntry>,
) {
  var archive = hamlet.with_directory()
  id = DirectoryId(archive.next_id)
  archive.apply(:save_directory(none, book))
  distinct_entries = Set.of(entries).keys()
  archive.apply(:add_entries(id, distinct_entries))
  read_back = json.decode<Archive>(json.encode(archive))
  expect read_back == archive
  expect read_back.entries_in(id).map(it => read_back.sources[it].as_entry()) == distinct_entries
}

test "records from before there were directories still open" {
  saved = `{"town":{"streets":[],"buildings":[],"renumberings":[]},"sources":[[1,{"address":"4 do.","details":{"kind":"directory","title":"Pike","date":{"written":"1900","span":{"first":1900,"last":1900}},"read_as":"","shelf_mark":"","note":""}}]],"next_id":2}`
  opened = json.decode<Archive>(saved)
  expect opened.directories.is_empty()
  expect opened.sources.values().map(it => (it.full_wording(), it.origin is none))
    == [("4 do.", true)]
}

test "a file whose entry has lost its directory, or that directory's date, is refused" {
  saved = json.encode(hamlet.with_directory())
  damaged = each(
    saved.replace(`"directory":16`, `"directory":15`),
    saved.replace(`"Kemp's","date":{"written":"1900"`, `"Kemp's","date":{"written":"1901"`),
  )
  expect json.try_decode<Archive>(damaged) is none
}

test "entries are all refused if one is there already, or is given twice" {
  var archive = hamlet.with_directory()
  fresh = PageEntry { title: "Oddie", address: "3 High st" }
  repeat = each(fresh, archive.sources[pike].as_entry())
  expect archive.apply(:add_entries(kemps, [fresh, repeat])) fails Refusal.already_entered
  expect archive == hamlet.with_directory()
}

test "an entry's date and shelf mark change with its directory's, and in no other way" {
  var archive = hamlet.with_directory()
  archive.apply(:revise_source(pike, hamlet.photo("", "1930", title: "Pike, Thos.").details))
  expect archive.sources[pike].details is Details { title: "Pike, Thos.", shelf_mark: "K/1", .. }
  expect archive.sources[pike].details.date == hamlet.date("1900")

  archive.apply(:save_directory(kemps, Directory { name: "Kemp's", date: hamlet.date("1905") }))
  for id in [pike, hamlet.pike_junior] {
    expect archive.sources[id].details.date == hamlet.date("1905")
    expect archive.sources[id].details.shelf_mark == ""
  }

  archive.apply(:remove_directory(kemps))
  expect archive.sources == hamlet.filed().sources and archive.directories.is_empty()
}

test "an entry whose title has been corrected is already entered under either title" {
  var archive = hamlet.with_directory()
  archive.apply(:revise_source(pike, Details { ..archive.sources[pike].details, title: "Pyke" }))
  page = each(hamlet.kemps_page, hamlet.kemps_page.replace("Pike |", "Pyke |"))
  expect paste.new_entries(paste.read(page, archive.entered(kemps))) == []
}

fn all_for(
  building: BuildingId,
  ids: [SourceId],
  is_marked: Bool = false,
) -> Map<SourceId, Ticked> {
  Map.of(ids, id => {
    (
      id,
      Ticked { decision: Decision { ..choice(building), reason: "Source {Int(id)}" }, is_marked },
    )
  })
}

test "ticked sources each get their own decision, and the first may replace one that it had" {
  var archive = hamlet.filed().after(:decide(dray, choice(bakery), Map()))
  archive.apply(:decide(dray, choice(bell), all_for(bell, [hamlet.rubble, bunting])))
  expect archive.sources.values().map(it => it.decision?.reason)
    == [some(""), some("Source 12"), none, none, some("Source 15")]
  expect archive.sources.values().filter_map(it => it.decision?.building) == [bell, bell, bell]

  for id in [dray, bunting, hamlet.rubble] { archive.apply(:reopen(id)) }
  expect archive == hamlet.filed()
}

test "nothing is filed if one ticked source has gone, has a decision or is too early" {
  (last, refusal) = each(
    (SourceId(99), Refusal.missing),
    (hamlet.snow, Refusal.already_decided),
    (dray, Refusal.not_yet_built),
  )
  var archive = hamlet.filed().after(:decide(hamlet.snow, choice(bakery), Map()))
  archive.apply(:save_building(bell, hamlet.house(high_street, "3", "1900", "Bell")))
  before = copy archive
  ticked = all_for(bell, [hamlet.rubble, last])
  var refused: Refusal? = none
  archive.apply(:decide(bunting, choice(bell), ticked)) catch why { refused = why }
  expect refused == refusal and archive == before
}

test "a ticked source that doesn't fit is filed only if it was marked" {
  (building, misfit) = each((bell, hamlet.loaves), (hamlet.forge, hamlet.rubble))
  var archive = hamlet.filed()
  expect archive.apply(
    :decide(bunting, choice(building), all_for(building, [misfit]))
  ) fails Refusal.unmarked_misfit
  expect archive == hamlet.filed()

  archive.apply(:decide(bunting, choice(building), all_for(building, [misfit], is_marked: true)))
  expect archive.sources[misfit].decision?.building == building
}
