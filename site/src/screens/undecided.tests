import test_tabs { BrowserTab, css }
import ../visit { edit_source, whereabouts }

test "the sources in doubt can be worked through, until none is left" with test_tabs {
  tab = visit.hamlet_at("/sources")
  tab.click("To decide (2)")
  expect tab.texts(css(".tray .title, .tray p"))
    == ["Bunting", "Listed under Bakery or Bell.", "Rubble", "Listed under no building."]

  tab.click("Bunting")
  tab.click("It’s this one: Bell")
  tab.click("Record the decision")
  tab.click("Next to decide")
  visit.decide_by_hand(tab, "Forge")
  tab.click("To decide (0)")
  expect tab.is_visible("Nothing is waiting. Every source has its building.")
}

const postcard = "A field postcard"

// Opens the sample town, and places one of its sources.
fn placed_by_hand(title: Str, building: Str) -> BrowserTab {
  tab = visit.sample_at(title)
  visit.decide_by_hand(tab, building)
  tab
}

// What To decide says of a source, which is nothing if it isn't there.
fn waiting(tab: BrowserTab, title: Str) -> List<Text> {
  tab.click(css("nav a", showing: "To decide"))
  at = tab.texts(css(".tray .title")).find(title) else return []
  tab.texts(css(".tray p, .tray .badge"))[2 * at..2 * at + 2]
}

test "a source placed by hand returns while it's read as another house" with test_tabs {
  set_time_limit(120s)
  tab = placed_by_hand(postcard, "2 Church Walk")
  decision = visit.saved(tab).sources.values().filter_map(it => it.decision)
  expect tab.is_visible("To decide (9)") and whereabouts(tab) == ["Decided", "2 Church Walk"]
  edit_source(tab, "Read as", "2 Church Walk")
  expect tab.is_visible("To decide (9)")

  edit_source(tab, "Read as", "3 Church Walk")
  expect waiting(tab, postcard) == ["Listed under today’s 2 Church Walk.", "Decision in doubt"]
  tab.click(postcard)
  expect whereabouts(tab) == [
    "Decided",
    "The address now leads to a building that it didn’t lead to when this was decided. Confirm the decision, or withdraw it.",
    "2 Church Walk",
  ]

  edit_source(tab, "Read as", "")
  expect waiting(tab, postcard) == []
  expect visit.saved(tab).sources.values().filter_map(it => it.decision) == decision
}

test "a source placed by hand returns after a renumbering, until it's chosen again" with test_tabs {
  set_time_limit(120s)
  tab = placed_by_hand(postcard, "2 Church Walk")
  edit_source(tab, "Read as", "2 Church Walk")
  tab.visit("/streets")
  tab.click("Add a renumbering of Church Walk")
  tab.type("When", "1910")
  tab.type("New number for today’s 2 Church Walk", "3")
  tab.type("New number for today’s 3 Church Walk", "2")
  expect tab.texts(css("aside .title, .move dd")) == [
    postcard,
    "today’s 2 Church Walk Decided",
    "today’s 2 Church Walk Decided The address now leads to another building.",
  ]

  // The same cottage is number 3 from here on.
  tab.click("Save")
  doubted: List<Text> = ["Listed under today’s 3 Church Walk.", "Decision in doubt"]
  expect waiting(tab, postcard) == doubted
  tab.reload()
  expect waiting(tab, postcard) == doubted

  tab.click(postcard)
  tab.click("It’s this one: 3 Church Walk")
  tab.click("Record the decision")
  expect whereabouts(tab) == ["Decided", "3 Church Walk"] and waiting(tab, postcard) == []
}

test "an address that was overruled on purpose isn't asked about again" with test_tabs {
  set_time_limit(120s)
  hunt = "The hunt meets on Boxing Day"
  tab = placed_by_hand(hunt, "The Blue Boar")
  expect whereabouts(tab) == ["Decided", "The Blue Boar"] and waiting(tab, hunt) == []
  for (from, to) in [("1903", "1908"), ("1908", "1903")] {
    tab.visit("/streets")
    visit.redate_renumbering(tab, from, to)
    expect waiting(tab, hunt) == []
  }
}
