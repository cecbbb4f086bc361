// Opening a record and saving it untouched must change nothing, or a correction to one field would
// move sources by way of another.
import ../rules/archive { Archive }
import ../rules/hamlet
import ../sample/larkholt
import ./building_draft
import ./directory_draft
import ./renumbering_draft
import ./source_draft
import ./street_draft { RenamingDraft, StreetDraft }

const today: Year = 2027

fn sample_with_readings() -> Archive {
  var archive = larkholt.archive()
  var garbled = hamlet.photo(" 7 Hihg St", "c. 1900")
  garbled.details.read_as = "7 High Street"
  archive.apply(:add_source(garbled.address, garbled.details))
  archive
}

test "every record comes back from its form as it was" {
  archive = sample_with_readings()
  town = archive.town
  for id, street in town.streets {
    expect street_draft.start(id, street).finish(today) == street
  }

  for id, building in town.buildings {
    expect building_draft.start(id, building).finish(town, today) == building
  }

  for id, renumbering in town.renumberings {
    expect renumbering_draft.start(town, renumbering.street, id).finish(today) == renumbering
  }

  for id, book in hamlet.with_directory().directories {
    expect directory_draft.start(id, book).finish(today) == book
  }

  for id, source in archive.sources {
    expect source_draft.start(id, source).finish(today) == :revise_source(id, source.details)
  }
}

test "a similar source keeps the address, but not the reading that was given to it" {
  garbled = sample_with_readings().sources.values().last() else panic("there are no sources")
  expect source_draft.start(none, garbled).finish(today) is :add_source(" 7 Hihg St", details)
    and details.read_as == ""
}

test "this year is the last that a date may begin in, and that a change may end in" {
  expect read_date("2027", "it", today).span.words() == "2027"
  expect read_date("2028", "it", today) fails Problem { .. }
  expect read_date("the 2020s", "it", today).span.words() == "2020–2029"
  expect read_change_date("the 2020s", "it", today).span.words() == "2020–2027"
}

test "a street can't be given a name that no address could find" {
  name = each("5th Avenue", "Mill Lane, East", "The")
  expect StreetDraft { first_name: name }.finish(today) fails Problem { .. }

  renamings: List<RenamingDraft> = [RenamingDraft { name, date: "1900" }]
  expect StreetDraft { first_name: "Pig Lane", renamings }.finish(today) fails Problem { .. }
}

test "a renumbering or a demolition has happened by today, however vague its date" {
  town = hamlet.town()
  var renumbering = renumbering_draft.start(town, hamlet.high_street, hamlet.odds_and_evens)
  renumbering.date = "after 1900"
  expect renumbering.finish(today).date.span.words() == "1901–2027"

  var forge = building_draft.start(hamlet.forge, town.buildings[hamlet.forge])
  (forge.demolished, forge.plot) = ("after 1900", none)
  expect forge.finish(town, today).demolished?.span.words() == "1901–2027"
}
