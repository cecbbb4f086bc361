// A source's pane: its card, the buildings that it could mean, and the decision between them.
import ../app { Shell }
import ../forms/decision_form { DecisionForm }
import ../forms/source_draft { SourceDraft }
import ../forms/source_form { SourceForm }
import ../map/town_map
import ../parts/atlas { Atlas }
import ../parts/elevation { Elevation }
import ../parts/holders { Condition, Holders }
import ../parts/rows { BuildingRow, Missing, StatusBadge, Written }
import ../records
import ../rules/naming
import ../rules/placement { Doubt, Placement }
import ../rules/reasoning
import ../rules/source { Decision, Source, SourceId }
import ../rules/town { BuildingId }

view SourceScreen(number: Int) at "/sources/{number}" in Shell {
  id = SourceId(number)

  if records.archive.sources.get(id) is some(item)
      and records.index.placement_of(id) is some(placed) {
    <Pane id={id} item={item} placed={placed}/>
  } else {
    <Missing what="source"/>
  }
}

view Pane(id: SourceId, item: Source, placed: Placement) {
  live span = item.details.date.span

  task show_on_map {
    restart on @span

    town_map.turn_to(@span.middle())
  }

  <title>{item.details.title}</title>
  <Atlas sure={placed.sure()} maybe={placed.maybe()}>
    <Card id={id} item={item}/>
    <Whereabouts id={id} item={item} placed={placed}/>
    <Holders reading={item.reading(records.index.places)} span={@span}/>
  </Atlas>
}

view Card(id: SourceId, item: Source) {
  var editing: SourceDraft? = none

  details = item.details

  <header class="part index-card">
    <p class="row">
      <span class="eyebrow">{details.kind.label}</span>
      <small class="end">{details.shelf_mark}</small>
    </p>
    <h1>{details.title}</h1>
    <div class="body">
      if details.sketch is some(facade) { <Elevation facade={facade} is_print={true}/> }
      <dl>
        <dt>"Address, as written"</dt>
        <dd><Written address={item.address} borrowed={item.borrowed()}/></dd>
        if not details.read_as.is_empty() {
          <dt>"Read as"</dt>
          <dd>{details.read_as}</dd>
        }
        <dt>"Date"</dt>
        <dd>
          {details.date.written}
          if details.date.written != details.date.span.words() {
            <small>" ({details.date.span.words()})"</small>
          }
        </dd>
        if item.origin is some(origin)
            and records.archive.directories.get(origin.directory) is some(book) {
          <dt>"Directory"</dt>
          <dd><a href="/directories/{Int(origin.directory)}">{book.name}</a></dd>
        }
      </dl>
    </div>
    if not details.note.is_empty() { <p class="note">{details.note}</p> }
    <div class="row">
      <button class="small" on.click={@editing = source_draft.start(id, item)}>"Edit"</button>
      <button class="small" on.click={@editing = source_draft.start(none, item)}>
        "Add a similar source"
      </button>
    </div>
  </header>
  if @editing is some(initial) {
    <SourceForm initial={initial} on.close={@editing = none}/>
  }
}

view Whereabouts(id: SourceId, item: Source, placed: Placement) {
  var is_deciding = false
  var proposed: BuildingId? = none
  live reading = item.reading(records.index.places)
  live span = item.details.date.span

  fn decide(building: BuildingId?) { (@is_deciding, @proposed) = (true, building) }

  <section class="part" id="whereabouts" tabindex="-1">
    <div class="row"><h2>"Where it belongs"</h2><StatusBadge status={placed.status}/></div>
    if item.decision is some(decision) { <Ruling decision={decision} doubt={placed.doubt}/> }
    if placed.status != :decided {
      <p>{reasoning.verdict(records.index.places, @reading, @span)}</p>
    }
    <ul class="records">
      for building in placed.buildings key building {
        <BuildingRow id={building}>
          <Condition reading={@reading} span={@span} building={building}/>
          if placed.needs_decision() {
            <button
              class="small"
              aria-label="It’s this one: {naming.title(records.index.places, building)}"
              on.click={decide(building)}
            >
              "It’s this one"
            </button>
          }
        </BuildingRow>
      }
    </ul>
    <div class="row">
      <button class="link" on.click={decide(none)}>"Choose a building by hand"</button>
      if item.decision is not none {
        <button class="link" on.click={records.apply(:reopen(id), "The decision is withdrawn.")}>
          "Withdraw the decision"
        </button>
      }
      if not placed.needs_decision()
          and placed.status == :decided
          and records.undecided.first() is some(next) {
        <a class="button primary" href="/sources/{Int(next.source)}">"Next to decide"</a>
      }
    </div>
  </section>
  if @is_deciding {
    <DecisionForm id={id} item={item} proposed={@proposed} on.close={@is_deciding = false}/>
  }
}

view Ruling(decision: Decision, doubt: Doubt?) {
  chosen = naming.mention(records.index.places, decision.building)

  <p class="ruling">
    "Someone decided on {chosen}." if not decision.reason.is_empty() { " “{decision.reason}”" }
  </p>
  match doubt {
    none => {}
    some(:set_aside) => <p class="alert warning">
      "That decision is set aside, since the records no longer have the building there by this date."
    </p>
    some(:stopped_leading) => <p class="alert warning">
      "The records have changed since, and the address no longer leads there. Confirm the decision, or withdraw it."
    </p>
    some(:leads_elsewhere) => <p class="alert warning">
      "The address now leads to a building that it didn’t lead to when this was decided. Confirm the decision, or withdraw it."
    </p>
  }
}
