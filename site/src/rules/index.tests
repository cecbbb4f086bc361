import ./archive { Change }
import ./hamlet { bakery, bell, bunting, dray, loaves, odds_and_evens, snow }
import ./source { Decision }

fn moved_by(before: Archive, change: Change) -> List<Move> {
  moves(Index.of(before), Index.after(before, change))
}

fn redated(when: Str) -> Change {
  :save_renumbering(odds_and_evens, hamlet.renumbered_in(when))
}

test "a building gathers its certain and its possible sources" {
  made = Index.of(hamlet.filed())
  expect made.dossier(bakery).certain.map(it => it.source) == [snow, loaves]
  expect made.dossier(bell).certain.map(it => it.source) == [dray]
  expect made.dossier(each(bakery, bell)).possible.map(it => it.source) == [bunting]
}

test "a later date for the renumbering moves the sources between the two dates" {
  moved = moved_by(hamlet.filed(), redated("1912"))
  expect moved.map(it => it.source) == [bunting, snow]
  expect moved[0].from.buildings == [bakery, bell] and moved[1].from.buildings == [bakery]
  expect moved.all(it => it.to == Placement { status: :certain, buildings: [bell] })
}

test "a correction that crosses no source moves nothing" {
  expect moved_by(hamlet.filed(), redated("1904")).is_empty()
}

test "a decided source stays, but is reported if the correction undermines it" {
  var archive = hamlet.filed()
  archive.apply(:decide(bunting, Decision { building: bakery, reason: "", fitted: true }, Map()))
  expect moved_by(archive, redated("1912"))[0].to
    == Placement { status: :decided, buildings: [bakery], doubt: :stopped_leading }
}

test "a change that would be refused moves nothing" {
  expect moved_by(hamlet.filed(), :remove_street(hamlet.high_street)).is_empty()
}
