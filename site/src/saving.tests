import json
import test_tabs { BrowserTab, css, open_tab }
import ./visit { alerts, bunting, hamlet_renumbered_in, redate_renumbering, try_adding_street }

with test_tabs

test "a reload asks before it loses a change that a full browser couldn't save" {
  set_time_limit(120s)
  tab = visit.hamlet_at("/streets")
  tab.set_storage_full(true)
  redate_renumbering(tab, "1903", "1912")
  tab.click("Sources")
  tab.back()
  expect tab.is_visible("1912") and tab.browser_messages() == []

  // There's nothing to lose once a later save has got through.
  is_saved_later = each(false, true)
  if is_saved_later {
    tab.set_storage_full(false)
    redate_renumbering(tab, "1912", "1920")
  }

  tab.reload()
  expect tab.browser_messages().has("Leave site?") == not is_saved_later
}

fn says_overtaken(tab: BrowserTab) -> Bool { alerts(tab).contains("Another tab has saved since") }

fn try_starting_empty(tab: BrowserTab) {
  tab.click("Backup")
  tab.click("Start empty")
  if tab.is_visible("Replace") { tab.click("Replace") }
  if tab.is_visible("Close") { tab.click("Close") }
}

fn downloaded(tab: BrowserTab) -> Archive {
  tab.click("Backup")
  tab.click("Download a copy")
  tab.click("Close")
  json.decode<Archive>((tab.downloads().last() else panic("nothing was downloaded")).text())
}

fn decided_titles(kept: Archive) -> List<Text> {
  kept.sources.values().filter(it => it.decision is not none).map(it => it.details.title)
}

// The browser has room again by the end.
fn with_unsaved_decision() -> BrowserTab {
  tab = open_tab("/undecided")
  tab.set_storage_full(true)
  tab.click(bunting)
  tab.click("It’s this one: The Blue Boar")
  tab.click("Record the decision")
  tab.click("Streets")
  tab.set_storage_full(false)
  tab
}

test "after a failed save, nothing that's done in that tab erases what another has saved" {
  set_time_limit(120s)
  tab = with_unsaved_decision()
  expect not says_overtaken(tab)
  other = open_tab("/streets")
  try_adding_street(other, "Pig Lane")
  theirs = visit.saved(other)

  for button in ["Undo", "Redo"] {
    if tab.is_enabled(button) { tab.click(button) }
    expect visit.saved(tab) == theirs
  }

  try_adding_street(tab, "Sow Lane")
  try_starting_empty(tab)
  expect visit.saved(tab) == theirs and says_overtaken(tab) and not says_overtaken(other)
  expect decided_titles(downloaded(tab)) == [bunting]

  // This is the way on that the notice gives.
  tab.reload()
  expect tab.browser_messages() == ["Leave site?"] and not says_overtaken(tab)
  try_adding_street(tab, "Sow Lane")
  expect visit.saved(tab).town.streets.values()[6..].map(it => it.first_name)
    == ["Pig Lane", "Sow Lane"]
}

test "if no other tab has saved, the next change saves what couldn't be saved before" {
  set_time_limit(120s)
  tab = with_unsaved_decision()
  try_adding_street(tab, "Sow Lane")
  expect decided_titles(visit.saved(tab)) == [bunting] and visit.saved(tab).town.streets.size == 7
  expect tab.count(css(".alert.danger")) == 0

  tab.click("Undo")
  tab.click("Undo")
  expect decided_titles(visit.saved(tab)) == []
}

test "Undo never erases a save that its tab hasn't heard of, whether or not its own failed" {
  set_time_limit(120s)
  tab = visit.hamlet_at("/streets")
  was_full = each(false, true)
  tab.set_storage_full(was_full)
  redate_renumbering(tab, "1903", "1912")
  tab.set_storage_full(false)
  tab.store(:local, "archive", json.encode(hamlet_renumbered_in("1920")), is_heard: false)
  tab.click("Undo")
  expect visit.saved(tab) == hamlet_renumbered_in("1920") and tab.is_disabled("Undo")
  expect says_overtaken(tab) == was_full
  expect tab.is_visible(if was_full { "1912" } else { "1920" })
}

test "a yes to replacing the records spares what another tab saved while that was being asked" {
  set_time_limit(120s)
  tab = with_unsaved_decision()
  tab.click("Backup")
  tab.click("Start empty")
  try_adding_street(open_tab("/streets"), "Pig Lane")
  theirs = visit.saved(tab)
  tab.click("Replace")
  expect visit.saved(tab) == theirs and says_overtaken(tab) and tab.is_visible("To decide (9)")
}

test "a tab that another has overtaken says why it refuses a change, and keeps the form open" {
  set_time_limit(120s)
  tab = visit.kemps()
  tab.set_storage_full(true)
  visit.open_undecided(tab, bunting)
  visit.decide_by_hand(tab, "The Blue Boar")
  tab.set_storage_full(false)
  try_adding_street(open_tab("/streets"), "Pig Lane")
  theirs = tab.stored(:local, "archive")

  tab.click("Withdraw the decision")
  expect visit.whereabouts(tab) == ["Decided", "The Blue Boar"]
  expect tab.is_visible(
    "Another tab has saved, so nothing was changed. Download a copy from Backup, then reload."
  )

  for button in ["Edit", "Remove", "Yes, remove it"] { tab.click(button) }
  expect tab.value("Title") == bunting
  for button in ["Cancel", "Sources", "Kemp's Directory"] { tab.click(button) }
  visit.paste_page(tab, ["Pike | 3 High st"])
  tab.click("Save")
  expect tab.value("Lines of the page") == "Pike | 3 High st"
  expect tab.stored(:local, "archive") == theirs
}

type Desk = front | back
type Deed = add | undo | redo | start_empty
data Turn { desk: Desk, deed: Deed, is_full: Bool }
type Turns = List<Turn> where it.size <= 4

fn shown_streets(tab: BrowserTab) -> List<Text> { tab.texts(css("main h2")) }

fn saved_streets(tab: BrowserTab) -> List<Text> {
  visit.saved(tab).town.streets.values().map(street => street.first_name)
}

fn has_unsaved_changes(tab: BrowserTab) -> Bool {
  tab.is_visible("Your changes couldn't be saved on this device.")
}

test "whatever two tabs do in a browser that fills up, neither erases the other's work" (
  turns: Turns,
) {
  set_time_limit(240s)
  tabs = [visit.archive_at(Archive(), "/streets"), open_tab("/streets")]
  var ever_shown = Set<(Desk, Text)>()
  for at, turn in [Turn { desk: :front, deed: :add, is_full: true }] + turns {
    (tab, other) = (tabs[Int(turn.desk)], tabs[1 - Int(turn.desk)])
    (kept, seen, seen_by_other) = (saved_streets(tab), shown_streets(tab), shown_streets(other))
    other_had_unsaved = has_unsaved_changes(other)
    was_warned = says_overtaken(tab)

    street = "{"Ash Elm Fir Oak Yew".words().list()[at]} Lane"
    tab.set_storage_full(turn.is_full)
    match turn.deed {
      :add => try_adding_street(tab, street)
      :undo => if tab.is_enabled("Undo") { tab.click("Undo") }
      :redo => if tab.is_enabled("Redo") { tab.click("Redo") }
      :start_empty => try_starting_empty(tab)
    }

    // A tab takes nothing out of the saved records that it has never shown.
    for name in seen { ever_shown.add((turn.desk, name)) }
    now_kept = saved_streets(tab)
    expect kept.filter(name => not ever_shown.has((turn.desk, name)) and not now_kept.has(name))
      == []

    // The other keeps what it couldn't save, and says so if it's missing a street that was saved.
    if other_had_unsaved {
      expect shown_streets(other) == seen_by_other
      if now_kept.has(street) { expect says_overtaken(other) }
    } else {
      expect shown_streets(other) == now_kept and not says_overtaken(other)
    }

    // With room, and no such warning, a change saves all that the tab shows.
    if turn.deed == :add and not turn.is_full and not was_warned {
      expect now_kept == seen + [street]
    }
  }
}
