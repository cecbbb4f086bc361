import json
import test_tabs { BrowserTab, css, open_tab }
import ./rules/archive { Archive }
import ./rules/hamlet
import ./visit

with test_tabs

test "every screen fits a phone" {
  set_time_limit(120s)
  tab = open_tab("/")
  tab.resize(360, 760)
  for path in ["/", "/buildings/8", "/sources", "/sources/62", "/streets", "/undecided"] {
    tab.visit(path)
    expect tab.title() != "Not found" and not tab.overflows_horizontally(css("html"))
  }
}

test "a directory and its pasted page fit a phone" {
  set_time_limit(120s)
  tab = visit.archive_at(hamlet.with_directory(), "/sources")
  tab.resize(360, 760)
  expect not tab.overflows_horizontally(css("html"))
  tab.click("Kemp's")
  expect not tab.overflows_horizontally(css("html"))
  visit.paste_page(tab, ["{"Long ".repeat(40)}| 7 High st", "A problem"])
  expect not tab.overflows_horizontally(css("dialog"))
}

test "an empty index still answers" {
  tab = visit.archive_at(Archive(), "/")
  expect tab.has_text(css("#answer"), "No street or house in the records goes by that name.")
}

test "a full browser isn't told that a change was saved, and the change can still be downloaded" {
  tab = visit.hamlet_at("/streets")
  tab.set_storage_full(true)
  visit.redate_renumbering(tab, "1903", "1912")
  expect not tab.is_visible("The renumbering is saved.")
  tab.click("Backup")
  tab.click("Download a copy")
  expect tab.downloads()[0].body.contains("1912")
}

test "wandering about at random breaks nothing" {
  set_time_limit(240s)
  visit.hamlet_at(each("/", "/streets", "/sources/12")).run_random_steps(40)
}

test "wandering about a directory at random breaks nothing" {
  set_time_limit(240s)
  visit.archive_at(hamlet.with_directory(), "/directories/16").run_random_steps(40)
}

// A test reads text with its spaces run together. But the type is of a fixed width, so the address
// has kept them all if it takes as much room as a twin with a mark in place of each.
test "every screen shows an address as it was written, and not as it's read" {
  set_time_limit(120s)
  var archive = Archive()
  for _, street in hamlet.town().streets { archive.apply(:save_street(none, street)) }
  archive.apply(:save_building(none, hamlet.house(hamlet.high_street, "3", "1900s", "Bell")))
  for written in [" 3  hihg ST. ", "_3__hihg_ST._"] {
    var garbled = hamlet.photo(written, "1905")
    garbled.details.read_as = "3 High Street"
    archive.apply(:add_source(written, garbled.details))
  }

  tab = visit.archive_at(archive, "/")
  screens: List<List<Text>> = [
    ["/sources"],
    ["/undecided"],
    ["/buildings/4"],
    ["/sources/5", "/sources/6"],
  ]
  for paths in screens {
    var shown = List<Text>(), widths = List<F64>()
    for path in paths {
      tab.visit(path)
      shown.append(tab.texts(css(".written")))
      widths.append(tab.bounding_boxes(css(".written")).map(box => box.width))
    }

    expect shown == ["3 hihg ST.", "_3__hihg_ST._"]
    expect (widths[0] - widths[1]).abs() < 1.0
  }
}

test "notices keep clear of a form's buttons, however many saves came just before" {
  set_time_limit(120s)
  (width, height) = each((1280, 800), (360, 760))
  tab = visit.hamlet_at("/sources/11")
  tab.resize(width, height)
  for note in ["One", "Two", "Three"] { visit.edit_source(tab, "Note", note) }
  visit.decide_by_hand(tab, "Bakery")
  tab.click("Edit")
  tab.focus("Save")
  expect tab.is_visible("Filed under Bakery.") and not tab.is_visible("The source is saved.")
  notices = tab.bounding_boxes(css(".toast"))
  for button in tab.bounding_boxes(css("dialog footer button")) {
    expect not notices.any(notice => notice.overlaps(button))
  }
}

// The room between two things that are on one line.
fn gap_between(tab: BrowserTab, first: Str, second: Str) -> F64 {
  (left, right) = (tab.bounding_box(css(first)), tab.bounding_box(css(second)))
  right.x - (left.x + left.width)
}

test "a status badge stands apart from the words beside it" {
  set_time_limit(120s)
  tab = visit.hamlet_at("/?written=3+High+Street")
  expect gap_between(tab, "#answer .badge", "#answer .badge + span") >= 8.0

  tab.visit("/sources/11")
  tab.click("Edit")
  tab.type("When", "1930")
  expect gap_between(tab, "dd:last-child > span:first-child", "dd:last-child > .badge") >= 8.0
}

test "a notice about unsaved work stays in view, however far the page is scrolled" {
  set_time_limit(120s)
  (width, height) = each((1280, 500), (360, 640))
  tab = visit.hamlet_at("/streets")
  tab.resize(width, height)
  tab.store(:local, "archive.unread", "smudged")
  tab.set_storage_full(true)
  visit.add_building(tab, "High Street", "20")
  tab.set_storage_full(false)
  is_overtaken = each(false, true)
  if is_overtaken {
    tab.store(:local, "archive", json.encode(hamlet.with_directory()))
  }

  tab.scroll_by(css("html"), 0.0, 10000.0)
  expect tab.bounding_box(css("h1")).y < 0.0
  expect tab.has_text(css(".alert"), if is_overtaken { "Another tab" } else { "taking up room" })
  (bar, notice) = (tab.bounding_box(css(".shell > header")), tab.bounding_box(css(".alert")))
  expect (notice.y - (bar.y + bar.height)).abs() <= 1.0
}

test "the example in README.md runs as it's shown" {
  set_time_limit(120s)
  tab = open_tab("/")
  answer = css("#answer .badge, #answer .title")
  tab.type("Address", "7 High Street")
  tab.type("When", "1900")
  expect tab.texts(answer) == ["Certain", "The Blue Boar"]
  tab.type("When", "the 1900s")
  expect tab.texts(answer) == ["Possible", "7 High Street", "The Blue Boar"]

  for button in ["To decide (10)", visit.bunting, "It’s this one: The Blue Boar"] {
    tab.click(button)
  }

  tab.type("How do you know?", "The inn sign")
  tab.click("Record the decision")
  expect visit.whereabouts(tab) == ["Decided", "The Blue Boar"] and tab.is_visible("To decide (9)")

  tab.click("Streets")
  tab.click("Correct the renumbering of High Street, 1903")
  tab.type("When", "1908")
  expect tab.texts(css("aside h3, aside .title, .move dd")) == [
    "2 sources would move",
    "The hunt meets on Boxing Day", "today’s 7 High Street Certain", "The Blue Boar Certain",
    "The bread van", "today’s 3 High Street Certain", "today’s 5 High Street Certain",
  ]
  tab.click("Save")
  tab.click("The Blue Boar")
  certain = tab.texts(css("#certain .title"))
  expect certain.has(visit.bunting) and certain.has("The hunt meets on Boxing Day")
}
