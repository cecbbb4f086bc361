import test_tabs { BrowserTab, css, open_tab, role, wait }
import ../rules/hamlet
import ../rules/source { Decision }
import ../visit

with test_tabs

const correct = "Correct the renumbering of High Street, 1903"

fn correcting() -> BrowserTab {
  tab = visit.hamlet_at("/streets")
  tab.click(correct)
  tab
}

test "a new date shows what would move, and saving moves just that" {
  tab = correcting()
  expect tab.is_visible("No source would move")
  expect tab.texts(css(".doors small")) == ["was 2", "was 3", "was 4", "not standing"]
  tab.type("When", "1912")
  expect tab.texts(css("aside h3, aside .title")) == ["2 sources would move", "Bunting", "Snow"]
  expect tab.texts(css(".move dd"))
    == ["Bakery or Bell Possible", "Bell Certain", "Bakery Certain", "Bell Certain"]
  expect visit.saved(tab) == hamlet.filed()

  tab.click("Save")
  tab.visit("/buildings/5")
  expect tab.texts(css("#certain .title")) == ["Dray", "Bunting", "Snow"]
}

test "a source with two addresses moves on just the street that's corrected" {
  set_time_limit(120s)
  tab = visit.sample_source("3 High st. & 4 Mill la", "1905")
  expect visit.whereabouts(tab) == ["Possible", "3 High Street", "Rose Cottage"]

  tab.visit("/streets")
  tab.click(correct)
  tab.type("When", "1908")
  at = tab.texts(css("aside .title")).find("Pike") else panic("the source isn't shown as moving")
  expect tab.texts(css(".move dd"))[2 * at..2 * at + 2] == [
    "today’s 3 High Street or Rose Cottage Possible",
    "today’s 5 High Street or Rose Cottage Possible",
  ]
}

test "swapped numbers move sources too, and a clash is pointed out on the way" {
  tab = correcting()
  tab.type("New number for Bell", "3")
  expect tab.texts(css(".alert")) == ["More than one building would be number 3."]
  tab.type("New number for Bakery", "5")
  expect tab.texts(css(".alert")) == []
  expect tab.texts(css("aside .title")) == ["Bunting", "Snow", "Loaves"]
}

test "a correction that undermines a decision sends it back to be looked at" {
  var archive = hamlet.filed()
  archive.apply(
    :decide(hamlet.bunting, Decision { building: hamlet.bakery, reason: "", fitted: true }, Map())
  )

  tab = visit.archive_at(archive, "/streets")
  tab.click(correct)
  tab.type("When", "1912")
  expect tab.texts(css(".move dd"))[1] == "Bakery Decided The address no longer fits."
  tab.click("Save")
  tab.click("To decide (2)")
  expect tab.is_visible("Decision in doubt")

  tab.click("Bunting")
  tab.click("It’s this one: Bakery")
  tab.click("Record the decision")
  expect tab.is_visible("To decide (1)")
}

test "a mistake is explained, and can't be saved" {
  tab = correcting()
  (field, typed, message) = each(
    ("When", "19o3", "“19o3” can’t be read as the date of the renumbering."),
    ("When", "2903", "“2903” is still in the future."),
    ("New number for Bell", "five", "“five” isn’t a house number, such as 12 or 12a."),
  )
  tab.type(field, typed)
  tab.press_in(field, "enter")
  expect tab.is_visible(message) and tab.is_disabled("Save")
  expect visit.saved(tab) == hamlet.filed()
}

test "leaving asks before it loses typing, and the form then starts afresh" {
  tab = correcting()
  tab.type("When", "1912")
  tab.press("escape")
  tab.click("Keep editing")
  expect tab.value("When") == "1912"
  tab.click("Cancel")
  tab.click("Discard")
  tab.click(correct)
  expect tab.value("When") == "1903"
}

test "a renumbering can be added, and removed again" {
  tab = visit.hamlet_at("/streets")
  tab.click("Add a renumbering of High Street")
  tab.type("When", "the 1920s")
  expect tab.is_visible("Give at least one building its new number.")
  tab.type("New number for Bakery", "30")
  expect tab.texts(css("aside .title, .move dd"))
    == ["Loaves", "Bakery Certain", "no building Unplaced"]
  tab.click("Save")

  tab.click("Correct the renumbering of High Street, the 1920s")
  tab.click("Remove")
  expect tab.is_visible("1 source would move. You can undo this.")
  tab.click("Yes, remove it")
  expect visit.saved(tab).town == hamlet.town() and not tab.is_visible("Save")
}

test "following a moved source's link asks before it loses the correction" {
  tab = correcting()
  tab.set_allowed(:dialogs, false)
  tab.type("When", "1912")
  tab.click("Snow")
  expect tab.browser_messages() == ["Discard what you’ve typed?"] and tab.value("When") == "1912"
}

test "a number for a building that another tab has taken back doesn't pass to the next one" {
  set_time_limit(120s)
  other = visit.hamlet_at("/streets")
  visit.add_building(other, "High Street", "6")
  tab = open_tab("/streets")
  tab.click(correct)
  tab.type("New number for today’s 6 High Street", "7")
  other.click("Undo")
  tab.click("Save")

  visit.add_building(other, "Station Road", "2")
  expect other.texts(css(".frontage a")) == ["3", "5", "4 (gone)", "4", "1", "1", "2"]
  expect other.is_visible("2 buildings renumbered.")
}

test "a corrected date doesn't silently erase a number that another tab has just given" {
  set_time_limit(120s)
  tab = correcting()
  tab.type("When", "1908")
  other = open_tab("/streets")
  other.click(correct)
  other.type("New number for Forge", "6")
  other.click("Save")

  tab.click("Save")
  expect visit.saved(tab).town.renumberings[hamlet.odds_and_evens].numbers.get(hamlet.forge) == "6"
}

test "the keyboard shows which building a field is for" {
  tab = correcting()
  tab.focus("New number for Bakery")
  tab.press("tab")
  wait(1s)
  expect tab.is_focused("New number for Bell") and tab.texts(role(:tooltip)) == ["Bell"]
}
