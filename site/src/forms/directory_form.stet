import router
import ../parts/fields { DateField }
import ../records
import ../rules/archive { Archive }
import ../rules/directory { DirectoryId }
import ./directory_draft { DirectoryDraft }
import ./draft
import ./editor { Editor, Removal }

fn entries_lost(archive: Archive, id: DirectoryId) -> Text {
  going = archive.entries_in(id)
  if going.is_empty() { return "It has no entries." }
  decided = going.count(entry => archive.sources[entry].decision is not none)
  "{going.size.with_noun("entry", "entries")} would go, and {decided.with_noun("has a decision", "have decisions")}."
}

fn removal_of(id: DirectoryId) -> Removal {
  Removal { change: :remove_directory(id), exit: "/sources", losses: entries_lost(_, id) }
}

pub view DirectoryForm(initial: DirectoryDraft, on.close) {
  var typed = initial

  <Editor
    heading={if initial.id is none { "Add a directory" } else { "Correct the directory" }}
    noun="directory"
    outcome={draft.outcome_of(() => :save_directory(@typed.id, @typed.finish(records.this_year)))}
    is_changed={@typed != initial}
    removal={initial.id.map(id => removal_of(id))}
    on.saved={if initial.id is none { router.push("/directories/{records.newest_id()}") }}
    on.close={on.close()}
  >
    <label>"Name" <input autocomplete="off" value={edit @typed.name}/></label>
    <div class="fields">
      <DateField label="When" value={edit @typed.date}/>
      <label>"Shelf mark" <input autocomplete="off" value={edit @typed.shelf_mark}/></label>
    </div>
    <p class="muted">"Every entry in the directory has this date and shelf mark."</p>
  </Editor>
}
