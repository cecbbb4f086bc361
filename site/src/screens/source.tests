import test_tabs { BrowserTab, css, open_tab }
import ../rules/hamlet
import ../rules/source { Decision, SourceId }
import ../visit

with test_tabs

fn decide_for_the_bell(tab: BrowserTab) {
  tab.click("It’s this one: Bell")
  tab.type("How do you know?", "The inn sign.")
  tab.click("Record the decision")
}

test "a straddling source stays under both buildings until it's decided, and after it's reopened" {
  tab = visit.hamlet_at("/sources/12")
  expect tab.texts(css("#whereabouts .title")) == ["Bakery", "Bell"]
  decide_for_the_bell(tab)
  expect tab.texts(css(".ruling")) == ["Someone decided on Bell. “The inn sign.”"]
  expect visit.marked(tab) == (["5"], [])

  tab.visit("/buildings/4")
  expect tab.texts(css("#possible .title")) == []
  tab.click("Bell")
  expect tab.texts(css("#certain .title, #certain .badge")) == ["Dray", "Bunting", "Decided"]

  tab.click("Bunting")
  tab.click("Withdraw the decision")
  expect tab.texts(css("#whereabouts .title")) == ["Bakery", "Bell"]
}

test "an address is shown with its own spelling and spacing" {
  tab = visit.hamlet_at("/buildings/5")
  expect tab.texts(css(".written"))[0] == "3 High St."

  // The type is of a fixed width, so the room that an address takes counts its characters.
  widths = tab.bounding_boxes(css(".written")).map(box => box.width)
  tab.visit("/buildings/4")
  one_letter = (tab.bounding_boxes(css(".written"))[0].width - widths[0]) / 3.0
  expect ((widths[1] - widths[0]) / one_letter).round() == F64("No. 3,  HIGH-street ".size - 10)
}

test "a building that wasn't yet built isn't offered, and leaving the form decides nothing" {
  tab = visit.hamlet_at("/sources/15")
  tab.click("Choose a building by hand")
  expect tab.texts(css("optgroup option")) == ["Bakery", "Bell", "Forge", "Hotel", "Villa"]
  expect tab.is_disabled("Record the decision")
  tab.type("Building", "Forge")
  tab.press("escape")
  expect visit.saved(tab) == hamlet.filed()

  visit.decide_by_hand(tab, "Forge")
  expect visit.whereabouts(tab) == ["Decided", "Forge"]
}

test "a saved decision that rested on another street's number stands, but is to be looked at" {
  var archive = hamlet.filed()
  entry = hamlet.photo("3 High st. & 4 Station rd", "1930")
  archive.apply(:add_source(entry.address, entry.details))
  archive.apply(
    :decide(SourceId(16), Decision { building: hamlet.cinema, reason: "", fitted: true }, Map())
  )

  tab = visit.archive_at(archive, "/sources/16")
  expect visit.whereabouts(tab) == [
    "Decided",
    "The records have changed since, and the address no longer leads there. Confirm the decision, or withdraw it.",
    "Cinema",
  ]
  expect tab.is_visible("To decide (3)") and visit.saved(tab) == archive
}

test "a decision can be undone and redone" {
  tab = visit.hamlet_at("/sources/12")
  decide_for_the_bell(tab)
  tab.click("Undo")
  expect visit.saved(tab) == hamlet.filed() and tab.is_disabled("Undo")
  tab.click("Redo")
  expect tab.texts(css("#whereabouts .title")) == ["Bell"]
}

test "two tabs keep each other's decisions, and neither can undo the other's" {
  first = visit.hamlet_at("/sources/15")
  second = open_tab("/sources/12")
  first.click("Choose a building by hand")
  first.type("Building", "Forge")
  decide_for_the_bell(second)
  first.click("Record the decision")
  expect visit.saved(second).sources.count((_, it) => it.decision is not none) == 2
  expect second.is_disabled("Undo") and first.is_enabled("Undo")
}

test "a decision made on the page is doubted once a correction takes its address away" {
  tab = visit.hamlet_at("/sources/12")
  decide_for_the_bell(tab)
  expect tab.is_visible("To decide (1)")

  tab.visit("/streets")
  visit.redate_renumbering(tab, "1903", "1899")
  tab.click("To decide (2)")
  expect tab.texts(css(".tray .title, .tray p, .tray .badge"))[..3]
    == ["Bunting", "Listed under Bell.", "Decision in doubt"]
}

test "a reason that's being typed isn't lost to Escape" {
  tab = visit.hamlet_at("/sources/12")
  tab.click("It’s this one: Bell")
  tab.type("How do you know?", "The inn sign.")
  tab.press("escape")
  tab.click("Keep editing")
  expect tab.value("How do you know?") == "The inn sign."
}

test "choosing the same building by hand keeps the reason that was given" {
  tab = visit.hamlet_at("/sources/12")
  decide_for_the_bell(tab)
  visit.decide_by_hand(tab, "Bell")
  expect tab.texts(css(".ruling")) == ["Someone decided on Bell. “The inn sign.”"]
}

test "a recorded reason stays with its own building, until someone types another" {
  set_time_limit(240s)
  doubted = Decision { building: hamlet.bakery, reason: "Loaves.", fitted: true }
  tab = visit.archive_at(hamlet.filed().after(:decide(hamlet.dray, doubted, Map())), "/sources/11")
  tab.click(each("It’s this one: Bakery", "Choose a building by hand"))
  for building in ["Bell", "Bakery", "Forge", "Bakery"] {
    tab.type("Building", building)
    expect tab.value("How do you know?") == if building == "Bakery" { "Loaves." } else { "" }
  }

  typed = each("", "The sign.")
  tab.type("How do you know?", typed)
  for building in ["Bell", "Bakery"] { tab.type("Building", building) }
  tab.click("Record the decision")
  expect visit.saved(tab).sources[hamlet.dray].decision?.reason == typed
}
