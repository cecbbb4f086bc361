import ../parts/fields { DateField, FacadeFields }
import ../records
import ../rules/naming
import ../rules/plan { Plot, Way }
import ./building_draft { BuildingDraft }
import ./draft
import ./editor { Editor, Removal }

pub view BuildingForm(initial: BuildingDraft, on.close) {
  var typed = initial
  live outcome = draft.outcome_of(
    () => :save_building(@typed.id, @typed.finish(records.town, records.this_year))
  )

  street = records.town.streets.get(initial.street) else return

  <Editor
    heading="{if initial.id is none { "Add" } else { "Correct" }} a building in {naming.street_today(street)}"
    noun="building"
    outcome={@outcome}
    is_changed={@typed != initial}
    removal={initial.id.map(id => Removal { change: :remove_building(id), exit: "/streets" })}
    on.close={on.close()}
  >
    <div class="fields">
      <label>
        "First number"
        <input aria-label="First number" autocomplete="off" value={edit @typed.first_number}/>
        <small>"Its later numbers come from renumberings."</small>
      </label>
      <label>"Name, if it has one" <input autocomplete="off" value={edit @typed.name}/></label>
    </div>
    <div class="fields">
      <DateField label="Built" value={edit @typed.built}/>
      <DateField
        label="Pulled down"
        value={edit @typed.demolished}
        hint="Leave this blank if it still stands."
      />
    </div>
    if street.way is some(way) { <PlotField way={way} plot={edit @typed.plot}/> }
    <label>"Note" <textarea value={edit @typed.note}></textarea></label>
    <FacadeFields value={edit @typed.facade}/>
  </Editor>
}

view PlotField(way: Way, edit plot: Plot?) {
  <label>
    "Plot on the map"
    <select aria-label="Plot on the map" value={edit @plot}>
      <option value="">"Not on the map"</option>
      for choice in 0..2 * way.pairs {
        <option value="{choice}">{way.plot_name(u8(choice))}</option>
      }
    </select>
  </label>
}
