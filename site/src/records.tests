import json
import test_tabs { BrowserTab, css, open_tab }
import ./rules/hamlet
import ./rules/source { Decision }
import ./visit { hamlet_renumbered_in, redate_renumbering, try_adding_street }

with test_tabs

test "Undo goes back a step at a time, and a new change leaves nothing to redo" {
  set_time_limit(120s)
  tab = visit.hamlet_at("/streets")
  redate_renumbering(tab, "1903", "1912")
  redate_renumbering(tab, "1912", "1912")  // This changes nothing, so it isn't a step.
  redate_renumbering(tab, "1912", "1899")
  for expected in [hamlet_renumbered_in("1912"), hamlet.filed()] {
    tab.click("Undo")
    expect visit.saved(tab) == expected
  }

  expect tab.is_disabled("Undo")
  tab.click("Redo")
  expect visit.saved(tab) == hamlet_renumbered_in("1912")
  redate_renumbering(tab, "1912", "1920")
  expect tab.is_disabled("Redo") and visit.saved(tab) == hamlet_renumbered_in("1920")
}

test "a decision is refused if another tab has just found that its building wasn't yet built" {
  set_time_limit(120s)
  tab = visit.hamlet_at("/sources/12")
  tab.click("It’s this one: Bell")

  other = open_tab("/buildings/5")
  other.click("Correct this record")
  other.type("Built", "1910")
  other.click("Save")
  corrected = visit.saved(other)

  tab.click("Record the decision")
  expect tab.is_visible("That building wasn't yet built at the date of this source.")
  expect visit.saved(tab) == corrected and tab.is_disabled("Undo")
}

test "a source whose building is removed goes back to every building that it could mean" {
  set_time_limit(120s)
  decision = Decision { building: hamlet.forge, reason: "", fitted: false }
  tab = visit.archive_at(
    hamlet.filed().after(:decide(hamlet.bunting, decision, Map())),
    "/buildings/6",
  )
  expect tab.texts(css("#certain .title")) == ["Bunting"] and tab.is_visible("To decide (1)")
  tab.click("Correct this record")
  tab.click("Remove")
  tab.click("Yes, remove it")

  tab.click("To decide (2)")
  tab.click("Bunting")
  expect tab.texts(css(".ruling")) == ["Someone decided on a building that has been removed."]
  expect visit.whereabouts(tab) == [
    "Possible",
    "That decision is set aside, since the records no longer have the building there by this date.",
    "Bakery",
    "Bell",
  ]
}

test "a decision doesn't pass to the building that's added after an Undo" {
  set_time_limit(120s)
  other = visit.hamlet_at("/streets")
  visit.add_building(other, "High Street", "6")
  tab = open_tab("/sources/15")
  tab.click("Choose a building by hand")
  tab.type("Building", "6 High Street")
  other.click("Undo")
  visit.add_building(other, "Station Road", "2")

  tab.click("Record the decision")
  expect visit.saved(tab).sources[hamlet.rubble].decision is none
  expect tab.is_visible("That record is no longer in the index.")
}

type Step = add | undo | redo | open_old_copy | start_empty
type Steps = List<Step> where it.size <= 5

fn id_of_new_street(tab: BrowserTab) -> Int {
  try_adding_street(tab, "Pig Lane")
  Int(visit.saved(tab).town.streets.keys().last() else panic("the street wasn't added"))
}

test "a new record never takes an id that has been used, whatever came between" (steps: Steps) {
  set_time_limit(240s)
  tab = visit.archive_at(Archive(), "/streets")
  tab.add_file("old.json", "application/json", json.encode(Archive()).bytes)
  var used: List<Int> = [id_of_new_street(tab)]
  for step in steps + [Step.add] {
    match step {
      :add => used.push(id_of_new_street(tab))
      :undo => if tab.is_enabled("Undo") { tab.click("Undo") }
      :redo => if tab.is_enabled("Redo") { tab.click("Redo") }
      :open_old_copy | :start_empty => {
        tab.click("Backup")
        if step == :start_empty {
          tab.click("Start empty")
        } else {
          tab.type("Open a copy", "old.json")
        }

        tab.click("Replace")
      }
    }
  }

  expect (used, Set.of(used).size) == (used, used.size)
}
