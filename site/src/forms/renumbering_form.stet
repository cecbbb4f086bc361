import ../parts/elevation { Elevation }
import ../parts/fields { DateField }
import ../records
import ../rules/naming
import ../rules/town { BuildingId }
import ./draft
import ./editor { Editor, Removal }
import ./renumbering_draft { RenumberingDraft }

pub view RenumberingForm(initial: RenumberingDraft, on.close) {
  var typed = initial
  live outcome =
    draft.outcome_of(() => :save_renumbering(@typed.id, @typed.finish(records.this_year)))
  live clashes = @typed.clashes(records.town)
  live street = records.town.streets.get(initial.street).map(it => naming.street_today(it)) else ""

  <Editor
    heading="{if initial.id is none { "Record a" } else { "Correct the" }} renumbering of {@street}"
    noun="renumbering"
    outcome={@outcome}
    is_changed={@typed != initial}
    removal={initial.id.map(id => Removal { change: :remove_renumbering(id) })}
    on.close={on.close()}
  >
    <div class="particulars">
      <DateField label="When" value={edit @typed.date}/>
      <label>"Note" <textarea value={edit @typed.note}></textarea></label>
    </div>
    <p class="muted">"Give each building its new number. Leave it blank if it kept its old one."</p>
    <ul class="doors">
      for at, door in @typed.doors {
        <DoorField
          id={door.building}
          before={@typed.number_before(records.town, door.building)}
          number={edit @typed.doors[at].number}
        />
      }
    </ul>
    if not @clashes.is_empty() {
      <p class="alert warning" role="status">
        "More than one building would be number {@clashes.join(" or ")}."
      </p>
    }
  </Editor>
}

view DoorField(id: BuildingId, before: Text?, edit number: Text) {
  building = records.town.buildings.get(id) else return
  name = naming.mention(records.index.places, id)

  <li class.absent={before is none}>
    <span data-tip={name}><Elevation facade={building.facade}/></span>
    <small>
      match before {
        none => "not standing"
        some("") => "no number"
        some(number) => "was {number}"
      }
    </small>
    <input
      aria-label="New number for {name}"
      data-tip={name}
      autocomplete="off"
      value={edit @number}
    />
  </li>
}
