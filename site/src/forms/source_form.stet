import router
import ../parts/fields { DateField, FacadeFields }
import ../parts/moves { Arrival, Moves }
import ../parts/rows { BorrowedWords }
import ../records
import ../rules/borrowing { Borrowed }
import ../rules/source { Kind, Source, SourceId }
import ./draft
import ./editor { Editor, Removal }
import ./source_draft { SourceDraft }

// Returns the source that's being edited, if it's a directory's entry. The form shows this, and not
// the draft's `directory_date`, since another tab may correct the directory while it's open.
fn entry_for(id: SourceId?) -> Source? {
  item = try records.archive.sources.get(try id)
  if item.origin is none { none } else { item }
}

pub view SourceForm(initial: SourceDraft, on.close) {
  var typed = initial
  live is_new = initial.id is none
  live entry = entry_for(initial.id)
  live outcome = draft.outcome_of(() => @typed.finish(records.this_year))

  <Editor
    heading={if @is_new { "Add a source" } else { "Edit the source" }}
    noun="source"
    outcome={@outcome}
    is_changed={@typed != initial}
    removal={initial.id.map(id => Removal { change: :remove_source(id), exit: "/sources" })}
    on.saved={if @is_new { router.push("/sources/{records.newest_id()}") }}
    on.close={on.close()}
  >
    <div class="fields">
      <label>"Title" <input autocomplete="off" value={edit @typed.title}/></label>
      <label>
        "Kind"
        <select aria-label="Kind of source" value={edit @typed.kind}>
          for kind in Kind.all { <option value={kind.name}>{kind.label}</option> }
        </select>
      </label>
    </div>
    <div class="fields">
      <label>
        "Address, as written"
        <input
          aria-label="Address, as written"
          style.font-family="var(--font-typed)"
          autocomplete="off"
          autocapitalize="off"
          autocorrect="off"
          spellcheck="false"
          readonly={not @is_new}
          value={edit @typed.address}
        />
        if @entry is some(item) and item.borrowed() != Borrowed {} {
          <BorrowedWords borrowed={item.borrowed()}/>
        }
        <small>
          if @is_new {
            "Copy it exactly, mistakes and all. It can’t be changed later."
          } else if @entry is not none {
            "This is never changed. If it was miscopied, remove this entry and paste it again."
          } else {
            "This is never changed. If it was miscopied, add a similar source and remove this one."
          }
        </small>
      </label>
      <label>
        "Read as"
        <input aria-label="Read as" autocomplete="off" value={edit @typed.read_as}/>
        <small>"Optional. If the address is garbled, this is looked up in its place."</small>
      </label>
    </div>
    <div class="fields">
      if @entry is some(item) {
        <DirectoryField label="When" value={item.details.date.written}/>
        <DirectoryField label="Shelf mark" value={item.details.shelf_mark}/>
      } else {
        <DateField label="When" value={edit @typed.date}/>
        <label>"Shelf mark" <input autocomplete="off" value={edit @typed.shelf_mark}/></label>
      }
    </div>
    <label>"Note" <textarea value={edit @typed.note}></textarea></label>
    <label>
      <input type="checkbox" checked={edit @typed.has_sketch}/>"Sketch the building that it shows"
    </label>
    if @typed.has_sketch {
      <FacadeFields value={edit @typed.sketch} is_print={true}/>
    }
    view preview() {
      match @outcome {
        :ready(:add_source(address, details)) => <Arrival item={Source { address, details }}/>
        :ready(change) => <Moves change={change}/>
        :unfinished(_) => {}
      }
    }
  </Editor>
}

view DirectoryField(label: Str, value: Str) {
  <label>
    {label}
    <input aria-label={label} readonly value={value}/>
    <small>"This is the directory’s, and is corrected there."</small>
  </label>
}
