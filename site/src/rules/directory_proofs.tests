// The proofs suppose that a change comes to an end, so this tries that it does.
import ./archive { Ticked }
import ./hamlet { bell, bunting, kemps, pike }
import ./source { Decision }

test "any entries can be added, and then ticked or changed, and the change returns" (
  lines: List<(Text, Text)>,
  other: Change,
) {
  page = lines.map(((title, address)) => "{title} | {address}").join("\n")
  before = hamlet.with_directory()
  fresh = paste.new_entries(paste.read(page, before.entered(kemps)))
  pasted = before.after(:add_entries(kemps, fresh))
  expect pasted.sources.size == before.sources.size + fresh.size

  // None is marked, so the archive reads their addresses.
  decision = Decision { building: bell, reason: "", fitted: false }
  added = pasted.entries_in(kemps).filter(id => not before.sources.has(id))
  ticked = Map.of(added, id => (id, Ticked { decision, is_marked: false }))
  for change in [Change.decide(bunting, decision, ticked), other] {
    if change == :remove_source(pike) or change == :remove_directory(kemps) { continue }
    expect pasted.after(change).entered(kemps).has(before.sources[pike].as_entry())
  }
}
