import test_tabs { css, open_tab }
import ./rules/archive { Archive }
import ./visit

with test_tabs

test "every screen fits a phone" {
  set_time_limit(120s)
  tab = open_tab("/")
  tab.resize(360, 760)
  for path in ["/", "/buildings/8", "/sources", "/sources/62", "/streets", "/undecided"] {
    tab.visit(path)
    expect tab.title() != "Not found" and not tab.overflows_horizontally(css("html"))
  }
}

test "an empty index still answers" {
  tab = visit.archive_at(Archive(), "/")
  expect tab.has_text(css("#answer"), "No street or house in the records goes by that name.")
}

test "a full browser isn't told that a change was saved, and the change can still be downloaded" {
  tab = visit.hamlet_at("/streets")
  tab.set_storage_full(true)
  tab.click("Correct the renumbering of High Street, 1903")
  tab.type("When", "1912")
  tab.click("Save")
  expect not tab.is_visible("The renumbering is saved.")
  tab.click("Backup")
  tab.click("Download a copy")
  expect tab.downloads()[0].body.contains("1912")
}

test "wandering about at random breaks nothing" {
  set_time_limit(240s)
  visit.hamlet_at(each("/", "/streets", "/sources/12")).run_random_steps(40)
}
