import ../parts/fields { DateField, FacadeFields }
import ../records
import ../rules/archive { Change }
import ../rules/source { Kind }
import ./draft
import ./editor { Editor }
import ./source_draft { SourceDraft }

pub view SourceForm(initial: SourceDraft, on.close) {
  var typed = initial
  live is_new = initial.id is none

  <Editor
    heading={if @is_new { "Add a source" } else { "Edit the source" }}
    noun="source"
    outcome={draft.outcome_of(() => @typed.finish(records.this_year))}
    is_changed={@typed != initial}
    removal={initial.id.map(id => Change.remove_source(id))}
    on.close={on.close()}
  >
    <div class="fields">
      <label>"Title" <input autocomplete="off" value={edit @typed.title}/></label>
      <label>
        "Kind"
        <select aria-label="Kind of source" value={edit @typed.kind}>
          for kind in Kind.all { <option value={kind.name}>{kind.label}</option> }
        </select>
      </label>
    </div>
    <div class="fields">
      <label>
        "Address, as written"
        <input
          aria-label="Address, as written"
          style.font-family="var(--font-typed)"
          autocomplete="off"
          autocapitalize="off"
          autocorrect="off"
          spellcheck="false"
          readonly={not @is_new}
          value={edit @typed.address}
        />
        <small>
          if @is_new {
            "Copy it exactly, mistakes and all. It can’t be changed later."
          } else {
            "This is never changed. If it was miscopied, add a similar source and remove this one."
          }
        </small>
      </label>
      <label>
        "Read as"
        <input aria-label="Read as" autocomplete="off" value={edit @typed.read_as}/>
        <small>"Optional. If the address is garbled, this is looked up in its place."</small>
      </label>
    </div>
    <div class="fields">
      <DateField label="When" value={edit @typed.date}/>
      <label>"Shelf mark" <input autocomplete="off" value={edit @typed.shelf_mark}/></label>
    </div>
    <label>"Note" <textarea value={edit @typed.note}></textarea></label>
    <label>
      <input type="checkbox" checked={edit @typed.has_sketch}/>"Sketch the building that it shows"
    </label>
    if @typed.has_sketch {
      <FacadeFields value={edit @typed.sketch} is_print={true}/>
    }
  </Editor>
}
