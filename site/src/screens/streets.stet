// The librarian's register of streets, each with its buildings and its changes.
import ../app { Shell }
import ../forms/building_draft { BuildingDraft }
import ../forms/building_form { BuildingForm }
import ../forms/renumbering_draft { RenumberingDraft }
import ../forms/renumbering_form { RenumberingForm }
import ../forms/street_draft { StreetDraft }
import ../forms/street_form { StreetForm }
import ../parts/elevation { Elevation }
import ../records
import ../rules/dating { Dating }
import ../rules/naming
import ../rules/town { BuildingId, RenumberingId, Street, StreetId, Town }
import ../rules/years

// Something that happened to a street. It's a renaming unless it has a `renumbering`.
data Happening { date: Dating, summary: Text, note: Text = "", renumbering: RenumberingId? = none }

fn chronicle(recorded: Town, id: StreetId, street: Street) -> List<Happening> {
  var found = street.renamings.map(it => Happening { date: it.date, summary: "Renamed {it.name}." })
  for renumbering, it in recorded.renumberings {
    if it.street != id { continue }
    summary = "{it.numbers.size.with_noun("building", "buildings")} renumbered."
    found.push(Happening { date: it.date, summary, note: it.note, renumbering })
  }

  found.sorted_by(it => it.date.span.middle())
}

view Streets() at "/streets" in Shell {
  var is_adding = false

  <title>"Streets"</title>
  <main class="flow">
    <header>
      <hgroup>
        <h1>"Streets"</h1>
        <p>"Correct a record here, and you’ll see which sources move before you save it."</p>
      </hgroup>
      <button class="primary" on.click={@is_adding = true}>"Add a street"</button>
    </header>
    if records.town.streets.is_empty() { <p class="empty">"There are no streets yet."</p> }
    for id, street in records.town.streets key id { <Register id={id} street={street}/> }
  </main>
  if @is_adding {
    <StreetForm initial={StreetDraft {}} on.close={@is_adding = false}/>
  }
}

view Register(id: StreetId, street: Street) {
  var editing: StreetDraft? = none
  var is_adding_building = false
  var renumbering: RenumberingDraft? = none
  live name = naming.street_today(street)
  live buildings = records.town.buildings_on(id)

  fn renumber(existing: RenumberingId?) {
    @renumbering = renumbering_draft.start(records.town, id, existing)
  }

  <section class="part">
    <div class="row">
      <h2>{@name}</h2>
      <p class="muted">
        {@buildings.size.with_noun("building", "buildings")}
        if not street.renamings.is_empty() { " · first called {street.first_name}" }
      </p>
      <div class="row end">
        <button
          class="small"
          aria-label="Edit names of {@name}"
          on.click={@editing = street_draft.start(id, street)}
        >
          "Edit names"
        </button>
        <button
          class="small"
          aria-label="Add a building in {@name}"
          on.click={@is_adding_building = true}
        >
          "Add a building"
        </button>
        <button
          class="small"
          aria-label="Add a renumbering of {@name}"
          disabled={@buildings.is_empty()}
          on.click={renumber(none)}
        >
          "Add a renumbering"
        </button>
      </div>
    </div>
    <ul class="frontage" aria-label="Buildings of {@name}">
      for building in @buildings key building { <Front id={building}/> }
    </ul>
    <ol class="chronicle">
      for at, happening in chronicle(records.town, id, street) key at {
        <li>
          <strong>{happening.date.written}</strong>
          <p><span>{happening.summary}</span> <small>" {happening.note}"</small></p>
          if happening.renumbering is not none {
            <button
              class="small"
              aria-label="Correct the renumbering of {@name}, {happening.date.written}"
              on.click={renumber(happening.renumbering)}
            >
              "Correct"
            </button>
          }
        </li>
      }
    </ol>
  </section>
  if @editing is some(initial) {
    <StreetForm initial={initial} on.close={@editing = none}/>
  }
  if @is_adding_building {
    <BuildingForm initial={BuildingDraft { street: id }} on.close={@is_adding_building = false}/>
  }
  if @renumbering is some(initial) {
    <RenumberingForm initial={initial} on.close={@renumbering = none}/>
  }
}

view Front(id: BuildingId) {
  building = records.town.buildings.get(id) else return
  title = naming.title(records.index.places, id)
  last_year = building.life()?.last else years.latest

  <li class.gone={building.demolished is not none}>
    <a href="/buildings/{Int(id)}" aria-label={title} data-tip={title}>
      <Elevation facade={building.facade}/>
      {naming.number_in(records.index.places, id, last_year)}
      if building.demolished is not none { " (gone)" }
    </a>
  </li>
}
