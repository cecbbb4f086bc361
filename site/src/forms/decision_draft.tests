import ../rules/hamlet { bakery, bell, bunting, dray, loaves }
import ../rules/index { Index }

test "each ticked source's decision is watched by its own date" {
  before = hamlet.filed()
  draft = DecisionDraft {
    opened: bunting,
    ticked: [dray, loaves],
    building: bell,
    reason: "Sign",
    marked: Set.of([loaves]),
  }

  var after = before.after(draft.finish(before, Gazetteer(before.town)))
  made = after.sources.values().filter_map(it => it.decision)
  expect made.map(it => (it.fitted, it.led_to else []))
    == [(true, [bell]), (true, [bakery, bell]), (false, [bakery])]
  expect Index.of(after).undecided().map(it => it.source) == [hamlet.rubble]

  // This takes the address away from the bunting, but not from the dray.
  after.apply(:save_renumbering(hamlet.odds_and_evens, hamlet.renumbered_in("1899")))
  expect Index.of(after).undecided().map(it => it.source) == [bunting, hamlet.rubble]
}
