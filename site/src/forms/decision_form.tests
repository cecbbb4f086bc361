import json
import test_tabs { BrowserTab, css, open_tab }
import ../rules/archive { Archive, Change }
import ../rules/gazetteer { Gazetteer }
import ../rules/hamlet
import ../rules/naming
import ../rules/source { Decision, SourceId }
import ../rules/town { Building, BuildingId }
import ../sample/larkholt
import ../visit { bunting, edit_source, open_undecided, whereabouts }

with test_tabs

const mrs_oddie = "Oddie, Mrs Ann"
const ostler = "Oddie, Wm., ostler"
const jane = "Oddie, Jane"

fn with_page() -> Archive {
  visit.sample_with_directory("1903", [
    "HIGH STREET:",
    "Oddie, Mrs Ann | 7",
    "Oddie, Wm., ostler | do.",
    "Oddie, Jane | do.",
    "Birtle, Geo. | 7?",
    "Pike & Son, bakers | 3",
    "Albert Terrace:",
    "Garth, Eli | 7",
    "Garth, Mrs | do.",
  ])
}

fn open_form(tab: BrowserTab, title: Str) {
  open_undecided(tab, title)
  tab.click("Choose a building by hand")
}

// Opens Mrs Oddie's form, with The Blue Boar chosen.
fn deciding(start: Archive) -> BrowserTab {
  tab = visit.archive_at(start, "/undecided")
  tab.click(mrs_oddie)
  tab.click("It’s this one: The Blue Boar")
  tab
}

fn offered(tab: BrowserTab) -> List<Text> { tab.texts(css("#offers tbody td:nth-child(2)")) }

fn ticks(tab: BrowserTab) -> List<Text> { tab.texts(css("#offers [role=status]")) }

fn tick(tab: BrowserTab, title: Str) { tab.click("Select {title}") }

// Each saved decision, as its source's title, its building's name and its reason.
fn decisions(tab: BrowserTab) -> List<Text> {
  saved = visit.saved(tab)
  saved.sources.values().filter_map(item => {
    made = try item.decision
    "{item.details.title} | {naming.title(Gazetteer(saved.town), made.building)} | {made.reason}"
  })
}

const under_both: List<Text> = ["Possible", "7 High Street", "The Blue Boar"]

fn all_four_decided() -> BrowserTab {
  tab = deciding(with_page())
  tab.click("Tick all")
  tab.type("How do you know?", "The licence register")
  tab.click("Record the decision")
  tab
}

test "the others with the same address are offered, and none is filed unless it's ticked" {
  set_time_limit(120s)
  tab = deciding(with_page())
  expect tab.is_visible("To decide (17)") and ticks(tab) == ["0 of 3 ticked"]
  expect tab.texts(css("#offers tbody td:not(:first-child)")).chunks(3).map(it => it.join(" | "))
    == [
      "Oddie, Wm., ostler | do. borrowed: 7, HIGH STREET | 1903",
      "Oddie, Jane | do. borrowed: 7, HIGH STREET | 1903",
      "Bunting for the fair | No. 7, High St. | the 1900s",
    ]
  expect [ostler, jane, bunting].all(title => not tab.is_checked("Select {title}"))

  tab.click("Record the decision")
  expect tab.is_visible("Filed under The Blue Boar.") and tab.is_visible("To decide (16)")
  expect decisions(tab) == ["{mrs_oddie} | The Blue Boar | "]
  for title in ["Birtle, Geo.", "Pike & Son, bakers"] {
    open_form(tab, title)
    expect tab.count(css("#offers")) == 0 and not tab.is_visible("Tick all")
    tab.click("Cancel")
  }
}

test "Tick all files them all with one reason, as one step" {
  set_time_limit(120s)
  tab = all_four_decided()
  expect tab.is_visible("Filed 4 sources under The Blue Boar.") and tab.is_visible("To decide (13)")
  four: List<Text> = [bunting, mrs_oddie, ostler, jane]
  expect decisions(tab) == four.map(title => "{title} | The Blue Boar | The licence register")

  tab.click("Undo")
  expect tab.is_visible("To decide (17)") and visit.saved(tab) == with_page()
  tab.click("Redo")
  tab.reload()
  expect tab.is_visible("To decide (13)")
  tab.click("The Blue Boar")
  expect tab.count(css("#certain .badge", text: "Decided")) == 4
  tab.click("7 High Street on the map")
  expect tab.texts(css("h1")) == ["7 High Street"]
  expect not tab.texts(css("#certain .title, #possible .title")).any(title => four.has(title))
}

test "those that are unticked again stay under both buildings" {
  set_time_limit(120s)
  tab = deciding(with_page())
  tab.click("Tick all")
  for title in [jane, bunting] { tick(tab, title) }
  expect ticks(tab) == ["1 of 3 ticked"]
  tab.click("Record the decision")
  expect tab.is_visible("Filed 2 sources under The Blue Boar.") and tab.is_visible("To decide (15)")
  for title in [jane, bunting] {
    open_undecided(tab, title)
    expect whereabouts(tab) == under_both
  }
}

test "each decision can be withdrawn alone, and a later source isn't affected" {
  set_time_limit(120s)
  tab = all_four_decided()
  tab.click("Withdraw the decision")
  expect whereabouts(tab) == under_both
  expect decisions(tab)
    == [bunting, ostler, jane].map(title => "{title} | The Blue Boar | The licence register")
  tab.click("Choose a building by hand")
  expect tab.count(css("#offers")) == 0
  tab.click("Cancel")

  tab.click("Kemp's Directory")
  visit.paste_page(tab, ["Oddie, Tom | 7 High st"])
  tab.click("Save")
  tab.click("Oddie, Tom")
  expect whereabouts(tab) == under_both and tab.is_visible("To decide (15)")
}

test "what's offered goes by “Read as”" {
  set_time_limit(120s)
  tab = visit.archive_at(with_page(), "/")
  for (title, reading) in [("Garth, Eli", "7 High St"), (jane, "3 High Street")] {
    open_undecided(tab, title)
    edit_source(tab, "Read as", reading)
  }

  open_form(tab, mrs_oddie)
  expect offered(tab) == [ostler, "Garth, Eli", bunting]
  expect tab.texts(css("#offers td:nth-child(3)"))[1]
    == "7 borrowed: Albert Terrace Read as 7 High St"
  tab.click("Cancel")
  open_form(tab, "Pike & Son, bakers")
  expect offered(tab) == [jane]
}

test "an address that the records don't have can be placed by hand in one go" {
  set_time_limit(120s)
  tab = visit.archive_at(with_page(), "/")
  open_form(tab, "Garth, Eli")
  expect offered(tab) == ["Garth, Mrs"]
  tick(tab, "Garth, Mrs")
  tab.type("Building", "Toll Cottage")
  tab.click("Record the decision")
  expect decisions(tab) == ["Garth, Eli | Toll Cottage | ", "Garth, Mrs | Toll Cottage | "]
  expect visit.saved(tab).sources
      .values()
      .filter(it => it.decision is not none)
      .map(it => it.address)
    == ["7", "do."]
  expect tab.is_visible("To decide (15)")
}

test "ticks aren't lost to Escape, and a form that's opened again has none" {
  set_time_limit(120s)
  tab = deciding(with_page())
  tick(tab, jane)
  tab.press("escape")
  tab.click("Keep editing")
  expect tab.is_checked("Select {jane}")
  tab.click("Cancel")
  tab.click("Discard")
  tab.click("It’s this one: The Blue Boar")
  expect ticks(tab) == ["0 of 3 ticked"]

  tab.click("Tick all")
  tab.click("Clear ticks")
  tab.press("escape")
  expect not tab.is_visible("Record the decision") and visit.saved(tab) == with_page()
}

test "a thousand are ticked and filed, with the buttons in view on any screen" {
  set_time_limit(240s)
  (width, height) = each((1280, 800), (360, 640))
  tab = visit.archive_at(
    visit.sample_with_directory("1903", visit.thousand_lodgers()),
    "/sources/113",
  )
  tab.resize(width, height)
  tab.click("It’s this one: The Blue Boar")
  expect ticks(tab) == ["0 of 1,000 ticked"] and offered(tab).first() == "Lodger 2"
  (form, button) = (tab.bounding_box(css("dialog")), tab.bounding_box("Record the decision"))
  expect button.y + button.height <= form.y + form.height <= F64(height)
  expect not tab.overflows_horizontally(css("dialog"))

  // Only the rows in view are drawn, but Tick all reaches the last one too.
  tab.click("Tick all")
  tab.scroll_by(css("#offers .offers"), 0.0, 1000000.0)
  expect offered(tab).last() == bunting and tab.is_checked("Select {bunting}")
  tab.click("Record the decision")
  expect tab.is_visible("Filed 1,001 sources under The Blue Boar.")
    and tab.is_visible("To decide (9)")
}

const jane_id = SourceId(115)
const jane_elsewhere = "{jane} | 7 High Street | "

fn decide_elsewhere(other: BrowserTab) {
  other.click("It’s this one: 7 High Street")
  other.click("Record the decision")
}

test "a decision in doubt isn't offered, and one that another tab makes is kept" {
  set_time_limit(120s)
  tab = visit.archive_at(with_page(), "/")
  open_undecided(tab, bunting)
  tab.click("It’s this one: The Blue Boar")
  tab.click("Record the decision")
  edit_source(tab, "When", "1905")
  open_undecided(tab, mrs_oddie)
  tab.click("It’s this one: The Blue Boar")
  expect tab.is_visible("To decide (17)") and offered(tab) == [ostler, jane]
  for title in [ostler, jane] { tick(tab, title) }
  expect tab.count(css("dialog .alert")) == 0

  decide_elsewhere(open_tab("/sources/{Int(jane_id)}"))
  expect offered(tab) == [ostler] and ticks(tab) == ["1 of 1 ticked"]
  expect tab.texts(css("dialog .alert"))
    == ["After a change in another tab, 1 source is no longer offered here, and won’t be filed."]
  tab.click("Tick all")
  tab.click("Record the decision")
  expect tab.is_visible("Filed 2 sources under The Blue Boar.")
  expect decisions(tab)
    == [bunting, mrs_oddie, ostler].map(title => "{title} | The Blue Boar | ") + [jane_elsewhere]

  tab.click("Undo")
  expect decisions(tab) == ["{bunting} | The Blue Boar | ", jane_elsewhere]
  expect tab.is_disabled("Undo")
}

test "nothing is filed if the form hasn't yet heard that a ticked source is decided or removed" {
  set_time_limit(120s)
  tab = deciding(with_page())
  tab.click("Tick all")
  chemist = Decision { building: BuildingId(5), reason: "", fitted: true }
  (change, refusal): (Change, Text) = each(
    (
      :decide(jane_id, chemist, Map()),
      "A source that you ticked has since been decided, so nothing was filed.",
    ),
    (:remove_source(jane_id), "That record is no longer in the index."),
  )
  theirs = with_page().after(change)
  tab.store(:local, "archive", json.encode(theirs), is_heard: false)
  tab.click("Record the decision")
  expect tab.is_visible(refusal) and visit.saved(tab) == theirs
  expect offered(tab) == [ostler, bunting]

  tab.click("Record the decision")
  expect tab.is_visible("Filed 3 sources under The Blue Boar.")
  expect visit.saved(tab).sources.get(jane_id) == theirs.sources.get(jane_id)
}

test "saving over another tab's decision for the opened source spares a ticked one's" {
  set_time_limit(120s)
  tab = deciding(with_page())
  tab.click("Tick all")
  other = open_tab(tab.address())
  decide_elsewhere(other)
  tab.click("Record the decision")

  // Jane is decided while the question is being asked.
  open_undecided(other, jane)
  decide_elsewhere(other)
  tab.click("Save over it")
  expect decisions(tab) == ["{mrs_oddie} | 7 High Street | ", jane_elsewhere]

  tab.click("Record the decision")
  tab.click("Save over it")
  expect decisions(tab)
    == [bunting, mrs_oddie, ostler].map(title => "{title} | The Blue Boar | ") + [jane_elsewhere]
}

test "a source that another tab adds or brings back after Tick all isn't ticked" {
  set_time_limit(120s)
  tab = deciding(with_page())
  tab.click("Tick all")
  other = open_tab("/sources/{Int(jane_id)}")
  edit_source(other, "Read as", "3 High Street")
  expect offered(tab) == [ostler, bunting]
  other.click("Undo")
  other.click("Kemp's Directory")
  visit.paste_page(other, ["Oddie, Tom | 7 High st"])
  other.click("Save")
  expect ticks(tab) == ["2 of 4 ticked"] and tab.count(css("dialog .alert")) == 0

  tab.click("Record the decision")
  expect decisions(tab) == [bunting, mrs_oddie, ostler].map(title => "{title} | The Blue Boar | ")
}

test "ticks don't follow Back to another source's form" {
  set_time_limit(120s)
  tab = deciding(with_page())
  tab.click("Record the decision")
  tab.click("Next to decide")
  tab.back()
  tab.click("Choose a building by hand")
  tab.click("Tick all")
  tab.set_allowed(:dialogs, true)
  tab.forward()
  expect tab.browser_messages() == ["Discard what you’ve typed?"]
  expect not tab.is_visible("Record the decision")
}

test "a ticked source from before the building was built holds up the rest, until it's left out" {
  set_time_limit(120s)
  var start = with_page()
  start.apply(:add_source("7 High St", hamlet.photo("", "1926", title: "Hoardings").details))
  start.apply(:add_source("7 High St", hamlet.photo("", "1900-30", title: "Queue").details))
  tab = visit.archive_at(start, "/sources/{start.next_id - 2}")
  tab.click("Choose a building by hand")
  tab.click("Tick all")
  tab.type("Building", "Regal Cinema")
  expect tab.texts(css("#offers td:last-child")) == [
    "1903 Too early",
    "1903 Too early",
    "1903 Too early",
    "the 1900s Too early",
    "1900-30 Doesn't fit",
  ]
  expect tab.has_text(
    css("dialog .alert"),
    "4 ticked sources are from before this building was built.",
  )
  expect tab.is_disabled("Record the decision")
  tab.press_in("How do you know?", "enter")
  expect visit.saved(tab) == start

  tab.type("Building", "The Blue Boar")
  expect tab.count(css("dialog .warning")) == 0 and tab.is_enabled("Record the decision")
  tab.type("Building", "Regal Cinema")
  tab.click("Leave out what’s too early")
  expect ticks(tab) == ["1 of 5 ticked"] and offered(tab).size == 5
  tab.click("Record the decision")
  expect decisions(tab) == ["Hoardings | Regal Cinema | ", "Queue | Regal Cinema | "]
}

fn with_albert_terrace() -> Archive {
  visit.sample_with_directory("1903", [
    "Ann | Albert Terrace 7",
    "Bob | Albert Terrace 9",
    "Cy | Albert Terrace, No. 11",
    "Di | Albert Terrace",
    "Ed | 7 Albert Terrace",
    "Fay | Flat 2, 7 Albert Terrace",
    "Gus | High Street 7",
  ])
}

test "an address whose number is ignored offers nobody, and is offered by nobody" {
  set_time_limit(120s)
  tab = visit.archive_at(with_albert_terrace(), "/")
  cases: List<(Text, List<Text>)> = [
    ("Ann", []),
    ("Bob", []),
    ("Cy", []),
    ("Di", []),
    ("Ed", ["Fay"]),
    ("Gus", [bunting]),
  ]
  for (title, others) in cases {
    open_form(tab, title)
    expect (title, offered(tab)) == (title, others)
    tab.click("Cancel")
  }
}

const crowd = "A crowd in the rain"

// The sample town, with three more sources at the number that passed to The Forge in 1903.
fn with_number_eight() -> Archive {
  var made = larkholt.archive()
  for (title, when) in [("Early", "1903"), ("Gap", "1925"), ("Late", "1926-30")] {
    made.apply(:add_source("8 High St", hamlet.photo("", when, title: title).details))
  }

  made
}

fn choosing(start: Archive, title: Str, building: Str) -> BrowserTab {
  tab = visit.archive_at(start, "/")
  open_form(tab, title)
  tab.type("Building", building)
  tab
}

// Each offered source's title and date, with any mark.
fn marks(tab: BrowserTab) -> List<Text> {
  tab.texts(css("#offers tbody :is(td:nth-child(2), td:last-child)"))
    .chunks(2)
    .map(it => it.join(", "))
}

fn warnings(tab: BrowserTab) -> List<Text> { tab.texts(css("dialog .alert.warning")) }

const leave_out_misfits = "Leave out what doesn’t fit"

test "sources from after the building had gone are marked, and one click leaves them out" {
  set_time_limit(120s)
  tab = choosing(with_number_eight(), "Early", "The Forge")
  expect tab.is_visible("To decide (13)") and warnings(tab) == []
  expect marks(tab) == ["{crowd}, the 1920s", "Gap, 1925 Doesn't fit", "Late, 1926-30 Doesn't fit"]

  tab.click("Tick all")
  expect warnings(tab) == ["2 ticked sources don’t fit this building. {leave_out_misfits}"]
  tab.click(leave_out_misfits)
  expect warnings(tab) == [] and ticks(tab) == ["1 of 3 ticked"]
  tab.click("Record the decision")
  expect decisions(tab) == ["{crowd} | The Forge | ", "Early | The Forge | "]
  expect tab.is_visible("To decide (11)")
}

test "sources that are listed elsewhere are marked, and can still be filed on purpose" {
  set_time_limit(120s)
  tab = choosing(with_number_eight(), "Early", "15 High Street")
  expect marks(tab) == ["{crowd}, the 1920s Doesn't fit", "Gap, 1925", "Late, 1926-30 Doesn't fit"]
  tick(tab, "Late")
  expect warnings(tab) == ["1 ticked source doesn’t fit this building. {leave_out_misfits}"]
  tab.click("Tick all")
  tab.click("Record the decision")
  expect decisions(tab) == [crowd, "Early", "Gap", "Late"].map(it => "{it} | 15 High Street | ")
  expect tab.is_visible("To decide (9)")
}

test "a source that's too early has that mark alone" {
  set_time_limit(120s)
  tab = choosing(with_number_eight(), "Late", "Regal Cinema")
  expect marks(tab) == ["Early, 1903 Too early", "{crowd}, the 1920s", "Gap, 1925 Too early"]
  tab.click("Tick all")
  expect tab.is_visible("Leave out what’s too early") and not tab.is_visible(leave_out_misfits)
}

test "a source that's listed nowhere fits any building that was standing" {
  set_time_limit(120s)
  expect marks(choosing(with_albert_terrace(), "Ed", "Toll Cottage")) == ["Fay, 1903"]
}

test "nothing is filed if a ticked source has stopped fitting, until the form has marked it" {
  set_time_limit(120s)
  start = with_number_eight()
  tab = choosing(start, "Early", "The Forge")
  tick(tab, crowd)

  forge = start.town.buildings.keys()
      .first_where(id => start.town.buildings[id].name == "The Forge")
    else panic("the sample has no forge")
  sooner = Building { ..start.town.buildings[forge], demolished: hamlet.date("1910") }
  theirs = start.after(:save_building(forge, sooner))
  tab.store(:local, "archive", json.encode(theirs), is_heard: false)
  tab.click("Record the decision")
  expect tab.is_visible(
    "A source that you ticked no longer fits that building, so nothing was filed."
  )
  expect visit.saved(tab) == theirs and marks(tab)[0] == "{crowd}, the 1920s Doesn't fit"

  tab.click("Record the decision")
  expect decisions(tab) == ["{crowd} | The Forge | ", "Early | The Forge | "]
}

test "each mark has its own warning, which leaves out only its own sources" {
  set_time_limit(120s)
  var start = larkholt.archive()
  for (title, when) in [("Queue", "1900-30"), ("Hoardings", "1926")] {
    start.apply(:add_source("7 High St", hamlet.photo("", when, title: title).details))
  }

  tab = visit.archive_at(start, "/sources/{start.next_id - 1}")
  tab.click("Choose a building by hand")
  tab.type("Building", "Regal Cinema")
  tab.click("Tick all")
  expect warnings(tab) == [
    "1 ticked source is from before this building was built. Leave out what’s too early",
    "1 ticked source doesn’t fit this building. {leave_out_misfits}",
  ]
  tab.click(leave_out_misfits)
  expect tab.is_checked("Select {bunting}") and not tab.is_checked("Select Queue")
  expect tab.is_disabled("Record the decision")
  tab.click("Leave out what’s too early")
  expect ticks(tab) == ["0 of 2 ticked"]
  tab.click("Record the decision")
  expect tab.is_visible("Filed under Regal Cinema.") and tab.is_visible("To decide (11)")
}
