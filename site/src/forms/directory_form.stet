import ../parts/fields { DateField }
import ../records
import ../rules/archive { Change }
import ./directory_draft { DirectoryDraft }
import ./draft
import ./editor { Editor }

pub view DirectoryForm(initial: DirectoryDraft, on.close) {
  var typed = initial

  <Editor
    heading={if initial.id is none { "Add a directory" } else { "Correct the directory" }}
    noun="directory"
    outcome={draft.outcome_of(() => :save_directory(@typed.id, @typed.finish(records.this_year)))}
    is_changed={@typed != initial}
    removal={initial.id.map(id => Change.remove_directory(id))}
    on.close={on.close()}
  >
    <label>"Name" <input autocomplete="off" value={edit @typed.name}/></label>
    <div class="fields">
      <DateField label="When" value={edit @typed.date}/>
      <label>"Shelf mark" <input autocomplete="off" value={edit @typed.shelf_mark}/></label>
    </div>
    <p class="muted">"Every entry in the directory has this date and shelf mark."</p>
  </Editor>
}
