import icons { Icon }
import ../parts/fields { DateField }
import ../records
import ../rules/plan { Way }
import ../rules/town { StreetId }
import ./draft
import ./editor { Editor, Removal }
import ./street_draft { RenamingDraft, StreetDraft }

// Only a street with no buildings can be removed.
fn removal_of(street: StreetId?) -> Removal? {
  id = try street
  if records.town.buildings_on(id).is_empty() {
    Removal { change: :remove_street(id) }
  } else {
    none
  }
}

pub view StreetForm(initial: StreetDraft, on.close) {
  var typed = initial
  live free_ways = Way.all.filter(
    way => not records.town.streets.any((id, it) => id != initial.id and it.way == way)
  )

  <Editor
    heading={if initial.id is none { "Add a street" } else { "Correct the street" }}
    noun="street"
    outcome={draft.outcome_of(() => :save_street(@typed.id, @typed.finish(records.this_year)))}
    is_changed={@typed != initial}
    removal={removal_of(initial.id)}
    on.close={on.close()}
  >
    <div class="fields">
      <label>"Earliest name" <input autocomplete="off" value={edit @typed.first_name}/></label>
      <label>
        "Route on the map"
        <select aria-label="Route on the map" value={edit @typed.way}>
          <option value="">"Not on the map"</option>
          for way in @free_ways { <option value={way.name}>{way.label}</option> }
        </select>
      </label>
    </div>
    for at, _ in @typed.renamings key at {
      <div class="renaming">
        <label>
          "New name {at + 1}" <input autocomplete="off" value={edit @typed.renamings[at].name}/>
        </label>
        <DateField label="Date of name {at + 1}" value={edit @typed.renamings[at].date}/>
        <button
          type="button"
          class="ghost icon"
          aria-label="Drop name {at + 1}"
          on.click={_ = @typed.renamings.remove(at)}
        >
          <Icon name={icons.x}/>
        </button>
      </div>
    }
    <p>
      <button type="button" on.click={@typed.renamings.push(RenamingDraft {})}>
        "Add a renaming"
      </button>
    </p>
  </Editor>
}
