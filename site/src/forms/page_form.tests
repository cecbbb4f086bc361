import json
import test_tabs { BrowserTab, css, open_tab }
import ../rules/directory { PageEntry }
import ../rules/hamlet
import ../visit { page_a, paste_page }

with test_tabs

fn totals(tab: BrowserTab) -> List<Text> { tab.texts(css("aside h3")) }

test "a page is previewed, and saved as one step" {
  set_time_limit(120s)
  divider = each("|", "\t")
  tab = visit.kemps()
  empty = visit.saved(tab)
  tab.click("Paste a page")
  expect tab.is_disabled("Save")
  tab.paste("Lines of the page", page_a.join("\n").replace("|", divider))
  expect totals(tab) == ["6 new entries: 4 Certain, 1 Possible, 1 Unplaced"]
  expect visit.rows(tab, "aside") == [
    "1 | HIGH STREET: |  | Heading | ",
    "2 | Pike & Son, bakers | 3, HIGH STREET | Certain | today’s 5 High Street",
    "3 | Oddie, Mrs Ann | 7, HIGH STREET | Certain | The Blue Boar",
    "4 | Oddie, Wm., ostler | 7, HIGH STREET | Certain | The Blue Boar",
    "5 | Tapley Bros. | 11 & 12, HIGH STREET | Possible | today’s 10 High Street or today’s 12 High Street",
    "7 | Mill la.: |  | Heading | ",
    "8 | Loam, Mrs | Rose Cottage, Mill la. | Certain | Rose Cottage",
    "9 | Marl, Jas. | 40, Mill la. | Unplaced | no building",
  ]

  tab.double_click("Save")
  expect visit.rows(tab, "main") == [
    "1 | Pike & Son, bakers | 3 borrowed: HIGH STREET | today’s 5 High Street | Certain",
    "2 | Oddie, Mrs Ann | 7 borrowed: HIGH STREET | The Blue Boar | Certain",
    "3 | Oddie, Wm., ostler | do. borrowed: 7, HIGH STREET | The Blue Boar | Certain",
    "4 | Tapley Bros. | 11 & 12 borrowed: HIGH STREET | today’s 10 High Street or today’s 12 High Street | Possible",
    "5 | Loam, Mrs | Rose Cottage borrowed: Mill la. | Rose Cottage | Certain",
    "6 | Marl, Jas. | 40 borrowed: Mill la. | no building | Unplaced",
  ]
  filled = visit.saved(tab)
  expect filled.sources.size == 57 and tab.is_visible("To decide (12)")
  expect filled.sources.values()[51..].map(it => it.address)
    == ["3", "7", "do.", "11 & 12", "Rose Cottage", "40"]

  tab.click("Undo")
  expect visit.saved(tab).sources == empty.sources and tab.is_visible("1902 · 0 entries")
  tab.click("Redo")
  expect visit.saved(tab) == filled
}

test "dittos repeat a street, a whole address or nothing" {
  set_time_limit(120s)
  tab = visit.kemps()
  paste_page(tab, [
    "Quill, Josiah | 4  High st.",
    "Sayle, Dr | 11 do.",
    "Sayle, Miss | Ditto",
    "Crake, Alf. | 2 Albert Terrace, Station rd",
    "Crake, Geo. | 3 do",
    "Birtle, Geo. | 2? High st",
    "Birtle, Tom | do.",
    "Fenn, Miss | The Vicarage",
    "Garth, Eli | 2 do.",
  ])
  expect visit.rows(tab, "aside") == [
    "1 | Quill, Josiah | 4 High st. | Certain | today’s 7 High Street",
    "2 | Sayle, Dr | 11 High st. | Certain | today’s 12 High Street",
    "3 | Sayle, Miss | 11 High st. | Certain | today’s 12 High Street",
    "4 | Crake, Alf. | 2 Albert Terrace, Station rd | Possible | any of 7 buildings",
    "5 | Crake, Geo. | 3 Albert Terrace, Station rd | Possible | any of 7 buildings",
    "6 | Birtle, Geo. | 2? High st | Possible | today’s 3 High Street",
    "7 | Birtle, Tom | 2? High st | Possible | today’s 3 High Street",
    "8 | Fenn, Miss | The Vicarage | Certain | The Vicarage",
    "9 | Garth, Eli | 2 do. | Unplaced | no building",
  ]
  tab.click("Save")
  expect visit.saved(tab).sources.values()[51].address == "4  High st."
  tab.click("Crake, Geo.")
  expect tab.count(css("#whereabouts .record", showing: "Old Station Road")) == 7
}

test "nothing can be saved while any line is a problem" {
  set_time_limit(120s)
  tab = visit.kemps()
  paste_page(tab, [
    "Loam, Mrs | 4 Mill la",
    "",
    "Pike Thos. baker, 3 High st",
    "| 5 High st",
    "Marl, Jas. |",
  ])
  expect visit.rows(tab, "aside") == [
    "1 | Loam, Mrs | 4 Mill la | Certain | Rose Cottage",
    "3 | Pike Thos. baker, 3 High st |  | Problem | This needs a tab or “|” before its address, or a colon at its end.",
    "4 | | 5 High st |  | Problem | This entry has no title.",
    "5 | Marl, Jas. | |  | Problem | This entry has no address.",
  ]
  expect totals(tab) == ["1 new entry: 1 Certain · 3 problems"] and tab.is_disabled("Save")
  expect tab.has_text(css(".problem"), "The first is line 3.")

  tab.type("Lines of the page", "Loam, Mrs | 4 Mill la\n\n")
  tab.click("Save")
  expect visit.saved(tab).sources.size == 52
}

test "an entry is skipped if this directory or an earlier line has it" {
  set_time_limit(120s)
  tab = visit.kemps_with_page_a()
  paste_page(tab, page_a)
  expect totals(tab) == ["0 new entries · 6 already entered"] and tab.is_disabled("Save")

  longer = page_a[..4] + ["Oddie, Jane | do."] + page_a[4..] + [page_a[1], page_a[1]]
  tab.type("Lines of the page", longer.join("\n"))
  expect totals(tab) == ["2 new entries: 2 Certain · 7 already entered"]
  expect tab.count(css("aside .badge", text: "Already entered")) == 7
  tab.click("Save")
  expect visit.rows(tab, "main")[6..] == [
    "7 | Oddie, Jane | do. borrowed: 7, HIGH STREET | The Blue Boar | Certain",
    "8 | Pike & Son, bakers | 3 borrowed: Mill la. | today’s 6 Mill Lane | Certain",
  ]

  visit.add_directory(tab, "Pell's Directory", "1902")
  paste_page(tab, page_a)
  expect totals(tab) == ["6 new entries: 4 Certain, 1 Possible, 1 Unplaced"]
}

test "two tabs that paste the same entry add it once" {
  set_time_limit(120s)
  tab = visit.archive_at(hamlet.with_directory(), "/directories/16")
  paste_page(tab, ["Oddie | 3 High st", "Garth | 4 do."])
  other = open_tab("/directories/16")
  paste_page(other, ["Oddie | 3 High st"])
  other.click("Save")
  expect totals(tab) == ["1 new entry: 1 Certain · 1 already entered"]
  tab.click("Save")
  expect other.texts(css(".row-link")) == ["Pike", "Pike, jun.", "Oddie", "Garth"]
}

test "nothing is saved if another tab has added an entry that the preview still shows as new" {
  set_time_limit(120s)
  tab = visit.archive_at(hamlet.with_directory(), "/directories/16")
  paste_page(tab, ["Garth | 4 High st", "Oddie | 3 High st"])
  theirs = hamlet.with_directory()
    .after(:add_entries(hamlet.kemps, [PageEntry { title: "Oddie", address: "3 High st" }]))
  tab.store(:local, "archive", json.encode(theirs), is_heard: false)
  tab.click("Save")
  expect tab.has_text(css(".toast"), "none was added") and visit.saved(tab) == theirs
  expect totals(tab) == ["1 new entry: 1 Certain · 1 already entered"]
}

test "a paste isn't lost by closing the form, or when another tab removes its directory" {
  set_time_limit(120s)
  tab = visit.archive_at(hamlet.with_directory(), "/directories/16")
  paste_page(tab, ["Oddie | 3 High st"])
  tab.press("escape")
  tab.click("Keep editing")
  tab.store(:local, "archive", json.encode(hamlet.filed()))
  expect tab.is_visible("This directory is no longer in the index.") and tab.is_disabled("Save")
  expect tab.value("Lines of the page") == "Oddie | 3 High st"
  tab.click("Cancel")
  tab.click("Discard")
  expect not tab.is_visible("Save")
}

test "a thousand lines are previewed and saved" {
  set_time_limit(120s)
  tab = visit.kemps()
  tab.click("Paste a page")
  tab.paste("Lines of the page", visit.thousand_lodgers().join("\n"))
  expect totals(tab) == ["1,000 new entries: 1,000 Certain"]
  tab.click("Save")
  tab.visit("{tab.address()}?search=blue+boar&filter=status:certain&page=40")
  expect tab.is_visible("976–1,000 of 1,000")
  expect visit.rows(tab, "main").last()
    == "1000 | Lodger 1000 | do. borrowed: 7 High st | The Blue Boar | Certain"
}
