import test_tabs { css }
import ../visit

test "the sources in doubt can be worked through, until none is left" with test_tabs {
  tab = visit.hamlet_at("/sources")
  tab.click("To decide (2)")
  expect tab.texts(css(".tray .title, .tray p"))
    == ["Bunting", "Listed under Bakery or Bell.", "Rubble", "Listed under no building."]

  tab.click("Bunting")
  tab.click("It’s this one: Bell")
  tab.click("Record the decision")
  tab.click("Next to decide")
  tab.click("Choose a building by hand")
  tab.type("Building", "Forge")
  tab.click("Record the decision")
  tab.click("To decide (0)")
  expect tab.is_visible("Nothing is waiting. Every source has its building.")
}
