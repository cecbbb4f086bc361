// What every form owes to the person who types in it.
import json
import test_tabs { BrowserTab, css, open_tab }
import ../rules/hamlet
import ../visit

with test_tabs

// Where each form is, the button that opens it, one of its fields, and the button that saves it.
table Form    | path: Str         | opener: Str                                    | field: Str         | saver: Str {
  source      | "/sources/11"     | "Edit"                                         | "Note"             | "Save"
  building    | "/buildings/4"    | "Correct this record"                          | "Note"             | "Save"
  street      | "/streets"        | "Edit names of High Street"                    | "Earliest name"    | "Save"
  renumbering | "/streets"        | "Correct the renumbering of High Street, 1903" | "Note"             | "Save"
  decision    | "/sources/12"     | "It’s this one: Bell"                          | "How do you know?" | "Record the decision"
  directory   | "/directories/16" | "Correct this record"                          | "Name"             | "Save"
}

fn opened_at(path: Str) -> BrowserTab { visit.archive_at(hamlet.with_directory(), path) }

fn Form.fill(self, tab: BrowserTab, text: Str) {
  tab.click(@opener)
  tab.type(@field, text)
}

fn is_saved(tab: BrowserTab, text: Str) -> Bool { json.encode(visit.saved(tab)).contains(text) }

test "a form asks before it saves over another tab's change to its record" {
  set_time_limit(240s)
  form = each(Form.all)
  tab = opened_at(form.path)
  form.fill(tab, "Mine")
  other = open_tab(form.path)
  form.fill(other, "Theirs")
  other.click(form.saver)

  tab.click(form.saver)
  expect is_saved(tab, "Theirs") and not is_saved(tab, "Mine")
  tab.click("Keep editing")
  expect is_saved(tab, "Theirs") and tab.value(form.field) == "Mine"
  tab.click(form.saver)
  tab.click("Save over it")
  expect is_saved(tab, "Mine") and not tab.is_visible(form.saver)
}

test "a form doesn't ask about another tab's change to a different record" {
  set_time_limit(240s)
  at = each(0..Form.all.size)
  (form, different) = (Form.all[at], Form.all[(at + 1) % Form.all.size])
  tab = opened_at(form.path)
  form.fill(tab, "Mine")
  other = open_tab(different.path)
  different.fill(other, "Theirs")
  other.click(different.saver)

  tab.click(form.saver)
  expect is_saved(tab, "Theirs") and is_saved(tab, "Mine")
}

test "a form asks before it's left, just if something has been typed" {
  set_time_limit(240s)
  form = each(Form.all)
  tab = opened_at("/undecided")
  tab.set_allowed(:dialogs, false)
  tab.click(if form.path == "/streets" { "Streets" } else { "Sources" })
  if form == :directory {
    tab.click("Kemp's")
  } else if form.path != "/streets" {
    tab.click(if form == :source { "Dray" } else { "Bunting" })
  }

  if form == :building { tab.click("Bakery") }

  tab.click(form.opener)
  tab.press("escape")
  expect not tab.is_visible(form.saver)

  form.fill(tab, "Mine")
  tab.back()
  expect tab.browser_messages() == ["Discard what you’ve typed?"] and tab.address() == form.path
  tab.press("escape")
  tab.click("Keep editing")
  expect tab.value(form.field) == "Mine"
  tab.click("Cancel")
  tab.click("Discard")
  expect not tab.is_visible(form.saver) and not is_saved(tab, "Mine")
}

test "no form, or screen behind it, has a tip that only the mouse can reach" {
  set_time_limit(240s)
  form = each(Form.all)
  tab = opened_at(form.path)
  tab.click(form.opener)
  expect tab.count(css("[data-tip]")) > 0
  expect tab.count(css("[data-tip]:not(a, button, input, :has(~ input[data-tip]))")) == 0
}

test "removing an empty directory says that it has no entries, and ends on Sources" {
  set_time_limit(120s)
  tab = visit.kemps()
  tab.click("Correct this record")
  tab.click("Remove")
  expect tab.is_visible("It has no entries. You can undo this.")
  tab.click("Yes, remove it")
  expect tab.address() == "/sources" and tab.is_visible("The directory is removed.")
}

test "removing a source says only that it can be undone, and ends on Sources" {
  set_time_limit(120s)
  tab = visit.sample_at(visit.bunting)
  tab.click("Edit")
  tab.click("Remove")
  expect tab.is_visible("You can undo this.")
  tab.click("Yes, remove it")
  expect tab.address() == "/sources" and tab.is_visible("The source is removed.")
}

test "removing a building takes one yes, even if another tab has since given it a source" {
  set_time_limit(120s)
  tab = open_tab("/")
  for button in ["The Blue Boar", "Correct this record", "Remove"] { tab.click(button) }
  expect tab.is_visible("5 sources would move. You can undo this.")

  other = open_tab("/sources")
  other.click("Add a source")
  other.type("Title", "Pike")
  other.type("Address, as written", "13 High St")
  other.type("When", "1950")
  other.click("Save")
  expect visit.whereabouts(other) == ["Certain", "The Blue Boar"]

  tab.click("Yes, remove it")
  expect tab.address() == "/streets" and visit.whereabouts(other) == ["Unplaced"]
}

test "saving a new record goes to its screen, without asking about what was typed" {
  set_time_limit(120s)
  tab = visit.hamlet_at("/sources/11")
  tab.set_allowed(:dialogs, false)
  tab.click("Add a similar source")
  tab.type("Title", "Another dray")
  tab.click("Save")
  expect tab.address() == "/sources/16" and tab.count(css("dialog")) == 0
  visit.add_directory(tab, "Kemp's", "1902")
  expect tab.address() == "/directories/17" and tab.count(css("dialog")) == 0
  expect tab.browser_messages() == []
}
