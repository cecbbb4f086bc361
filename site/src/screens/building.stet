// A building's pane, which gathers its certain and its possible sources.
import ../app { Shell }
import ../forms/building_draft { BuildingDraft }
import ../forms/building_form { BuildingForm }
import ../map/town_map
import ../parts/atlas { Atlas }
import ../parts/elevation { Elevation }
import ../parts/rows { BuildingRow, Missing, SourceRow, StatusBadge }
import ../parts/timeline { Bar, Timeline }
import ../records
import ../rules/index { PlacedSource }
import ../rules/lookup
import ../rules/naming
import ../rules/town { Building, BuildingId }

view BuildingScreen(number: Int) at "/buildings/{number}" in Shell {
  if records.town.buildings.get(BuildingId(number)) is some(found) {
    <Pane id={BuildingId(number)} building={found}/>
  } else {
    <Missing what="building"/>
  }
}

view Pane(id: BuildingId, building: Building) {
  var editing: BuildingDraft? = none
  live dossier = records.index.dossier(id)
  live addresses = naming.history(records.index.places, id)
  live title = naming.title(records.index.places, id)

  task show_on_map {
    if building.life() is some(life) { town_map.keep_within(life) }
  }

  <title>{@title}</title>
  <Atlas sure={[id]}>
    <header class="portrait">
      <Elevation facade={building.facade}/>
      <div class="part">
        <h1>{@title}</h1>
        <p class="muted">{naming.subtitle(records.index.places, id)}</p>
        if not building.note.is_empty() { <p>{building.note}</p> }
        <p>
          <button class="small" on.click={@editing = building_draft.start(id, building)}>
            "Correct this record"
          </button>
        </p>
      </div>
    </header>
    <section class="part">
      <h2>"Its addresses"</h2>
      <Timeline bars={@addresses.map(it => Bar { label: naming.address(it), span: it.years })}/>
    </section>
    <section class="part" id="certain">
      <h2>"Certain sources ({@dossier.certain.size})"</h2>
      <Sources
        building={id}
        sources={@dossier.certain}
        if_none="Nothing is surely about this building yet."
      />
    </section>
    <section class="part" id="possible">
      <h2>"Possible sources ({@dossier.possible.size})"</h2>
      <Sources
        building={id}
        sources={@dossier.possible}
        if_none="No other source could be about it."
      />
    </section>
    <Namesakes id={id}/>
  </Atlas>
  if @editing is some(initial) {
    <BuildingForm initial={initial} on.close={@editing = none}/>
  }
}

view Sources(building: BuildingId, sources: [PlacedSource], if_none: Str) {
  if sources.is_empty() {
    <p class="muted">{if_none}</p>
    return
  }

  <ul class="records">
    for placed in sources {
      rivals = placed.placement.buildings.filter(other => other != building)
      <SourceRow id={placed.source}>
        if placed.placement.status == :decided { <StatusBadge status={:decided}/> }
        if not rivals.is_empty() {
          <small>"It could instead be {naming.titles(records.index.places, rivals)}."</small>
        }
      </SourceRow>
    }
  </ul>
}

view Namesakes(id: BuildingId) {
  listings = lookup.namesakes(records.index.places, id)

  if listings.is_empty() { return }

  <section class="part" id="namesakes">
    <h2>"Not to be confused with"</h2>
    <ul class="records">
      for at, listing in listings key at {
        <BuildingRow id={listing.building}>
          <p>"Known as {naming.address(listing)}, {listing.years.words()}"</p>
        </BuildingRow>
      }
    </ul>
  </section>
}
