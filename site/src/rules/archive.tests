import ./hamlet { bakery, bell, bunting, cinema, dray, high_street, kemps, odds_and_evens, pike }
import ./paste

fn choice(building: BuildingId) -> Decision { Decision { building, reason: "", fitted: true } }

test "any address survives saving and reading back" (written: Text) {
  var records = hamlet.filed()
  id = SourceId(records.next_id)
  records.apply(:add_source(written, hamlet.photo("", "1900").details))
  read_back = json.decode<Archive>(json.encode(records))
  expect read_back == records and read_back.sources[id].address == written
}

test "a source can't be given to a building that wasn't yet built" {
  var records = hamlet.filed()
  expect records.apply(:decide(dray, choice(cinema), Map())) fails Refusal.not_yet_built
  records.apply(:decide(dray, choice(bakery), Map()))
  expect records.sources[dray].decision == choice(bakery)
  records.apply(:reopen(dray))
  expect records == hamlet.filed()
}

test "a street is kept while it has buildings" {
  var records = hamlet.filed()
  expect records.apply(:remove_street(high_street)) fails Refusal.street_in_use
  for id in [bakery, bell, hamlet.forge, cinema] { records.apply(:remove_building(id)) }
  records.apply(:remove_street(high_street))
  expect records.town.streets.size == 2 and records.town.renumberings.is_empty()
}

test "a removed building leaves its renumberings, and can't be edited back" {
  var records = hamlet.filed()
  records.apply(:remove_building(bell))
  expect records.town.renumberings[odds_and_evens].numbers.keys() == [bakery]
  stale = hamlet.records().buildings[bell]
  expect records.apply(:save_building(bell, stale)) fails Refusal.missing
  expect records.apply(:decide(bunting, choice(bell), Map())) fails Refusal.missing
}

test "a file whose next id would overwrite a source is refused" {
  damaged = json.encode(hamlet.filed()).replace(`"next_id":16`, `"next_id":15`)
  expect json.try_decode<Archive>(damaged) is none
}

test "a building can't be moved to another street, or numbered by one" {
  var records = hamlet.filed()
  moved = Building { ..records.town.buildings[bell], street: hamlet.station_road }
  expect records.apply(:save_building(bell, moved)) fails Refusal.other_street

  var renumbering = hamlet.renumbered_in("1903")
  renumbering.numbers[each(hamlet.hotel, BuildingId(99))] = "7"
  records.apply(:save_renumbering(odds_and_evens, renumbering))
  expect records == hamlet.filed()
}

test "a backup keeps every field of a source, and of its decision" (
  written: Text,
  details: Details,
  reason: Text,
  fitted: Bool,
  led_to: List<BuildingId>?,
) {
  var records = hamlet.filed()
  records.apply(:decide(bunting, Decision { building: bell, reason, fitted, led_to }, Map()))
  records.apply(:add_source(written, details))
  expect json.decode<Archive>(json.encode(records)) == records
}

test "a form for a record that has gone changes nothing" {
  var records = hamlet.filed()
  gone = 99
  change: Change = each(
    :revise_source(SourceId(gone), records.sources[dray].details),
    :decide(SourceId(gone), choice(bell), Map()),
    :save_directory(DirectoryId(gone), hamlet.with_directory().directories[kemps]),
    :add_entries(DirectoryId(gone), [PageEntry { title: "Pike", address: "2" }]),
    :save_street(StreetId(gone), records.town.streets[high_street]),
    :save_building(none, hamlet.house(StreetId(gone), "1", "1900", "")),
    :save_renumbering(RenumberingId(gone), hamlet.renumbered_in("1903")),
    :save_renumbering(none, Renumbering { ..hamlet.renumbered_in("1903"), street: StreetId(gone) }),
  )
  expect records.apply(change) fails Refusal.missing
  expect records == hamlet.filed()
}

test "a decision from an older page isn't taken for one whose address led nowhere" {
  saved = `{"building":5,"reason":"","fitted":false}`
  decided =
    hamlet.filed().after(:decide(bunting, Decision { ..choice(bell), fitted: false }, Map()))
  expect json.encode(decided).contains(saved)
  expect json.decode<Archive>(json.encode(decided)).sources[bunting].decision?.led_to is none
}

test "a backup keeps a directory, and its entries in order" (
  book: Directory,
  entries: List<PageEntry>,
) {
  var records = hamlet.with_directory()
  id = DirectoryId(records.next_id)
  records.apply(:save_directory(none, book))
  distinct_entries = Set.of(entries).keys()
  records.apply(:add_entries(id, distinct_entries))
  read_back = json.decode<Archive>(json.encode(records))
  expect read_back == records
  expect read_back.entries_in(id).map(it => read_back.sources[it].as_entry()) == distinct_entries
}

test "records from before there were directories still open" {
  saved = `{"town":{"streets":[],"buildings":[],"renumberings":[]},"sources":[[1,{"address":"4 do.","details":{"kind":"directory","title":"Pike","date":{"written":"1900","span":{"first":1900,"last":1900}},"read_as":"","shelf_mark":"","note":""}}]],"next_id":2}`
  opened = json.decode<Archive>(saved)
  expect opened.directories.is_empty()
  expect opened.sources.values().map(it => (it.full_wording(), it.origin is none))
    == [("4 do.", true)]
}

test "a file whose entry has lost its directory, or that directory's date, is refused" {
  saved = json.encode(hamlet.with_directory())
  damaged = each(
    saved.replace(`"directory":16`, `"directory":15`),
    saved.replace(`"Kemp's","date":{"written":"1900"`, `"Kemp's","date":{"written":"1901"`),
  )
  expect json.try_decode<Archive>(damaged) is none
}

test "entries are all refused if one is there already, or is given twice" {
  var records = hamlet.with_directory()
  fresh = PageEntry { title: "Oddie", address: "3 High st" }
  repeat = each(fresh, records.sources[pike].as_entry())
  expect records.apply(:add_entries(kemps, [fresh, repeat])) fails Refusal.already_entered
  expect records == hamlet.with_directory()
}

test "an entry's date and shelf mark change with its directory's, and in no other way" {
  var records = hamlet.with_directory()
  records.apply(:revise_source(pike, hamlet.photo("", "1930", title: "Pike, Thos.").details))
  expect records.sources[pike].details is Details { title: "Pike, Thos.", shelf_mark: "K/1", .. }
  expect records.sources[pike].details.date == hamlet.date("1900")

  records.apply(:save_directory(kemps, Directory { name: "Kemp's", date: hamlet.date("1905") }))
  for id in [pike, hamlet.pike_junior] {
    expect records.sources[id].details.date == hamlet.date("1905")
    expect records.sources[id].details.shelf_mark == ""
  }

  records.apply(:remove_directory(kemps))
  expect records.sources == hamlet.filed().sources and records.directories.is_empty()
}

test "an entry whose title has been corrected is already entered under either title" {
  var records = hamlet.with_directory()
  records.apply(:revise_source(pike, Details { ..records.sources[pike].details, title: "Pyke" }))
  page = each(hamlet.kemps_page, hamlet.kemps_page.replace("Pike |", "Pyke |"))
  expect paste.new_entries(paste.read(page, records.entered(kemps))) == []
}

fn all_for(
  building: BuildingId,
  ids: [SourceId],
  is_marked: Bool = false,
) -> Map<SourceId, Ticked> {
  Map.of(ids, id => {
    (
      id,
      Ticked { decision: Decision { ..choice(building), reason: "Source {Int(id)}" }, is_marked },
    )
  })
}

test "ticked sources each get their own decision, and the first may replace one that it had" {
  var records = hamlet.filed().after(:decide(dray, choice(bakery), Map()))
  records.apply(:decide(dray, choice(bell), all_for(bell, [hamlet.rubble, bunting])))
  expect records.sources.values().map(it => it.decision?.reason)
    == [some(""), some("Source 12"), none, none, some("Source 15")]
  expect records.sources.values().filter_map(it => it.decision?.building) == [bell, bell, bell]

  for id in [dray, bunting, hamlet.rubble] { records.apply(:reopen(id)) }
  expect records == hamlet.filed()
}

test "nothing is filed if one ticked source has gone, has a decision or is too early" {
  (last, refusal) = each(
    (SourceId(99), Refusal.missing),
    (hamlet.snow, Refusal.already_decided),
    (dray, Refusal.not_yet_built),
  )
  var records = hamlet.filed().after(:decide(hamlet.snow, choice(bakery), Map()))
  records.apply(:save_building(bell, hamlet.house(high_street, "3", "1900", "Bell")))
  before = copy records
  ticked = all_for(bell, [hamlet.rubble, last])
  var refused: Refusal? = none
  records.apply(:decide(bunting, choice(bell), ticked)) catch why { refused = why }
  expect refused == refusal and records == before
}

test "a ticked source that doesn't fit is filed only if it was marked" {
  (building, misfit) = each((bell, hamlet.loaves), (hamlet.forge, hamlet.rubble))
  var records = hamlet.filed()
  expect records.apply(
    :decide(bunting, choice(building), all_for(building, [misfit]))
  ) fails Refusal.unmarked_misfit
  expect records == hamlet.filed()

  records.apply(:decide(bunting, choice(building), all_for(building, [misfit], is_marked: true)))
  expect records.sources[misfit].decision?.building == building
}
