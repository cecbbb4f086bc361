// Shows which sources a change would move, before it's made.
import ../records
import ../rules/archive { Change }
import ../rules/gazetteer { Gazetteer }
import ../rules/index { Index }
import ../rules/naming
import ../rules/placement { Placement }
import ../rules/reasoning
import ../rules/source { Source }
import ./rows { BuildingRow, SourceRow, StatusBadge }

pub view Moves(change: Change) {
  live after = Index.after(records.archive, change)
  live moving = index.moves(records.index, @after)

  <h3 role="status">
    if @moving.is_empty() {
      "No source would move"
    } else {
      "{@moving.size.with_noun("source", "sources")} would move"
    }
  </h3>
  if @moving.is_empty() {
    <p class="muted">"Any that your changes affect will be listed here as you type."</p>
  }
  <ul class="records">
    for move in @moving row_height 110 {
      <SourceRow id={move.source}>
        <dl class="move">
          <dt>"From"</dt><Place placed={move.from} after={@after.places}/>
          <dt>"To"</dt><Place placed={move.to} after={@after.places}/>
        </dl>
      </SourceRow>
    }
  </ul>
}

// Both ends of a move name the buildings as they're known now, so that the two can be compared.
// Only one that's being added takes its name from `after`.
view Place(placed: Placement, after: Gazetteer) {
  names = placed.buildings.map(
    id => naming.mention(
      if records.town.buildings.has(id) { records.index.places } else { after },
      id,
    )
  )

  <dd>
    <span>
      if names.is_empty() { "no building" } else { {names.join(" or ")} }
    </span> " "
    <StatusBadge status={placed.status}/>
    match placed.doubt {
      none => {}
      some(:set_aside) => <small>" Its decision is set aside."</small>
      some(:stopped_leading) => <small>" The address no longer fits."</small>
      some(:leads_elsewhere) => <small>" The address now leads to another building."</small>
    }
  </dd>
}

// Shows where a source that's being added would go.
pub view Arrival(item: Source) {
  places = records.index.places
  placed = placement.place(places, item)

  <h3>"Where it would be listed"</h3>
  <p role="status">
    <StatusBadge status={placed.status}/>
    " " <span>{reasoning.verdict(places, item.reading(places), item.details.date.span)}</span>
  </p>
  <ul class="records">
    for id in placed.buildings key id { <BuildingRow id={id}/> }
  </ul>
}
