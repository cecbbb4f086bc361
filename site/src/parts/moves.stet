// Shows which sources a change would move, before it's made.
import ../records
import ../rules/archive { Change }
import ../rules/index
import ../rules/naming
import ../rules/placement { Placement }
import ../rules/reasoning
import ../rules/source { Source }
import ./rows { BuildingRow, SourceRow, StatusBadge }

pub view Moves(change: Change) {
  live moving = index.moves_after(records.archive, records.index, change)

  <h3 role="status">
    if @moving.is_empty() {
      "No source would move"
    } else {
      "{@moving.size.with_noun("source", "sources")} would move"
    }
  </h3>
  if @moving.is_empty() {
    <p class="muted">"Any that your changes affect will be listed here as you type."</p>
  }
  <ul class="records">
    for move in @moving {
      <SourceRow id={move.source}>
        <dl class="move">
          <dt>"From"</dt><Place placed={move.from}/>
          <dt>"To"</dt><Place placed={move.to}/>
        </dl>
      </SourceRow>
    }
  </ul>
}

// Both ends of a move name the buildings as they're known now, so that the two can be compared.
view Place(placed: Placement) {
  <dd>
    "{naming.titles(records.index.places, placed.buildings, most: placed.buildings.size)} "
    <StatusBadge status={placed.status}/>
    match placed.doubt {
      none => {}
      some(:set_aside) => <small>" Its decision is set aside."</small>
      some(:no_longer_fits) => <small>" The address no longer fits."</small>
    }
  </dd>
}

// Shows where a source that's being added would go.
pub view Arrival(item: Source) {
  places = records.index.places
  placed = placement.place(places, item)

  <h3>"Where it would be listed"</h3>
  <p role="status">
    <StatusBadge status={placed.status}/>
    " {reasoning.verdict(places, item.reading(), item.details.date.span)}"
  </p>
  <ul class="records">
    for id in placed.buildings key id { <BuildingRow id={id}/> }
  </ul>
}
