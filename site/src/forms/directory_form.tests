// What becomes of a directory's entries once they're saved.
import test_tabs { BrowserTab, becomes_true, css, open_tab }
import ../rules/directory { PageEntry }
import ../rules/hamlet
import ../visit { decide_by_hand, edit_source, whereabouts }

with test_tabs

// This leaves the form open, with its preview.
fn type_directory_date(tab: BrowserTab, when: Str) {
  tab.click("Correct this record")
  tab.type("When", when)
}

test "correcting a directory's date previews the moves, and puts a decision in doubt" {
  set_time_limit(120s)
  tab = visit.kemps_with_page_a()
  type_directory_date(tab, "1903")
  expect tab.texts(css("aside .title"))
    == ["Pike & Son, bakers", "Oddie, Mrs Ann", "Oddie, Wm., ostler", "Tapley Bros."]
  tab.click("Save")
  expect visit.rows(tab, "main")[0]
    .ends_with("today’s 3 High Street or today’s 5 High Street | Possible")

  tab.click("Oddie, Mrs Ann")
  decide_by_hand(tab, "The Blue Boar")
  tab.click("Kemp's Directory")
  type_directory_date(tab, "1905")
  tab.click("Save")
  expect visit.rows(tab, "main")[1..3] == [
    "2 | Oddie, Mrs Ann | 7 borrowed: HIGH STREET | The Blue Boar | Decided",
    "3 | Oddie, Wm., ostler | do. borrowed: 7, HIGH STREET | today’s 7 High Street | Certain",
  ]
  tab.visit("/undecided")
  expect tab.has_text(css(".record", showing: "Oddie, Mrs Ann"), "Decision in doubt")
}

test "a decision is set aside by an earlier date, and is counted before its directory goes" {
  set_time_limit(120s)
  tab = open_tab("/")
  visit.add_directory(tab, "Kemp's Directory", "1936")
  visit.paste_page(tab, ["Regal Picture Co. | 8 High st"])
  tab.click("Save")
  book = tab.address()
  tab.click("Regal Picture Co.")
  entry = css(`a[href="` + tab.address() + `"]`)
  decide_by_hand(tab, "Regal Cinema")
  tab.click("Regal Cinema")
  cinema = tab.address()
  expect tab.count(entry) == 1

  tab.visit(book)
  type_directory_date(tab, "1910")
  expect tab.has_text(css("aside"), "Its decision is set aside.")
  tab.click("Save")
  expect visit.rows(tab, "main") == ["1 | Regal Picture Co. | 8 High st | The Forge | Certain"]
  tab.click("To decide (11)")
  expect tab.count(entry) == 1
  tab.visit(cinema)
  expect tab.count(entry) == 0

  tab.visit(book)
  kept = visit.saved(tab)
  tab.click("Correct this record")
  tab.click("Remove")
  expect tab.is_visible("1 entry would go, and 1 has a decision. You can undo this.")
  tab.click("Yes, remove it")
  expect tab.is_visible("51 sources, with every address exactly as it was written.")
  tab.click("Undo")
  expect visit.saved(tab) == kept
}

test "removing a directory counts only its own entries and their decisions" {
  set_time_limit(120s)
  tab = visit.kemps_with_page_a()
  for title in ["Tapley Bros.", "Marl, Jas."] {
    tab.click(title)
    decide_by_hand(tab, "Mill House")
    tab.click("Kemp's Directory")
  }

  visit.add_directory(tab, "Pell's Directory", "1902")
  visit.paste_page(tab, visit.page_a[..3])
  tab.click("Save")
  for (name, counts, left) in [
    ("Pell's Directory", "2 entries would go, and 0 have decisions.", 57),
    ("Kemp's Directory", "6 entries would go, and 2 have decisions.", 51),
  ] {
    tab.click("Sources")
    tab.click(name)
    tab.click("Correct this record")
    tab.click("Remove")
    expect tab.is_visible("{counts} You can undo this.")
    tab.click("Yes, remove it")
    expect visit.saved(tab).sources.size == left
  }
}

test "an entry keeps its words whatever becomes of the one above, or of its own reading" {
  set_time_limit(180s)
  ostler = "Oddie, Wm., ostler | do. borrowed: 7, HIGH STREET | The Blue Boar | Certain"
  tab = visit.kemps_with_page_a()
  book = tab.address()
  tab.click("Oddie, Mrs Ann")
  edit_source(tab, "Read as", "8 High Street")
  tab.click("Kemp's Directory")
  expect visit.rows(tab, "main")[2] == "3 | {ostler}"
  tab.click("Oddie, Mrs Ann")
  for button in ["Edit", "Remove", "Yes, remove it", "Kemp's Directory"] { tab.click(button) }
  expect visit.rows(tab, "main")[1] == "2 | {ostler}"

  tab.click("Marl, Jas.")
  edit_source(tab, "Read as", "2 Mill Lane")
  expect whereabouts(tab) == ["Certain", "Mill House"]
  edit_source(tab, "Read as", "")
  expect whereabouts(tab) == ["Unplaced"]
  expect tab.texts(css(".written, .borrowed")) == ["40", "borrowed: Mill la."]

  tab.click("Kemp's Directory")
  shown = visit.rows(tab, "main")
  tab.reload()
  expect visit.rows(tab, "main") == shown

  tab.click("Backup")
  tab.click("Download a copy")
  elsewhere = open_tab(book, browser: "another")
  expect elsewhere.is_visible("This directory isn’t in the index")
  elsewhere.add_file("copy.json", "application/json", tab.downloads()[0].body)
  elsewhere.click("Backup")
  elsewhere.type("Open a copy", "copy.json")
  elsewhere.click("Replace")
  expect visit.rows(elsewhere, "main") == shown and visit.saved(elsewhere) == visit.saved(tab)
}

test "a thousand moves are counted, and drawn as they're scrolled to" {
  set_time_limit(120s)
  var entries = List<PageEntry>()
  for number in 1..=1000 {
    entries.push(PageEntry { title: "Lodger {number}", address: "3 High st" })
  }

  tab = visit.archive_at(
    hamlet.with_directory().after(:add_entries(hamlet.kemps, entries)),
    "/directories/16",
  )
  type_directory_date(tab, "1905")
  expect tab.is_visible("1,002 sources would move") and tab.count(css("aside .record")) < 100
  tab.scroll_by(css("aside"), 0.0, 1000000.0)
  expect becomes_true(5s, () => tab.texts(css("aside .title")).last() == "Lodger 1000")
}

test "Remove asks again if another tab has added entries since it counted them" {
  set_time_limit(120s)
  tab = visit.archive_at(hamlet.with_directory(), "/directories/16")
  tab.click("Correct this record")
  tab.click("Remove")
  other = open_tab("/directories/16")
  visit.paste_page(other, ["Oddie | 3 High st"])
  other.click("Save")

  tab.click("Yes, remove it")
  expect tab.is_visible("3 entries would go, and 0 have decisions. You can undo this.")
  expect visit.saved(tab).sources.size == 8
  tab.click("Yes, remove it")
  expect visit.saved(tab).sources == hamlet.filed().sources
}
