// The dialog in which a record is added, corrected or removed. Beside the fields, it shows what
// saving would do to the index.
import router
import widgets/dialog
import ../parts/moves { Arrival, Moves }
import ../records
import ../rules/archive { Change }
import ../rules/index { Index }
import ../rules/source { Source }
import ./draft { Outcome }
import ./leaving

// Goes to a source or a directory that has been added, or away from the pane of a record that has
// gone.
fn follow(change: Change) {
  if change is :add_source(_, _) { router.push("/sources/{records.archive.next_id - 1}") }
  if change is :save_directory(none, _) {
    router.push("/directories/{records.archive.next_id - 1}")
  }

  if change is :remove_source(_) | :remove_directory(_) { router.replace("/sources") }
  if change is :remove_building(_) { router.replace("/streets") }
}

// Says what else a removal would do, if anything.
fn effect_of(removal: Change) -> Text {
  if removal is :remove_directory(id) {
    going = records.archive.entries_in(id)
    if going.is_empty() { return "It has no entries. " }
    decided = going.count(entry => records.archive.sources[entry].decision is not none)
    return "{going.size.with_noun("entry", "entries")} would go, and {decided.with_noun("has a decision", "have decisions")}. "
  }

  moving = index.moves(records.index, Index.after(records.archive, removal)).size
  if moving == 0 { "" } else { "{moving.with_noun("source", "sources")} would move. " }
}

// `noun` names the kind of record, and `removal` is none for one that's new. `is_changed` says
// whether closing would lose any typing. `preview` is for a form that draws its own.
pub view Editor(
  heading: Str,
  noun: Str,
  outcome: Outcome,
  is_changed: Bool,
  removal: Change?,
  has_wide_preview: Bool = false,
  on.close,
  children: view(),
  preview: view(),
) {
  var seen = records.archive

  task guard_typing {
    run while is_changed

    await leaving.guard()
  }

  action save() {
    skip if running

    :ready(change) = outcome else return
    if await records.apply_form(change, @seen, "The {noun} is saved.") {
      follow(change)
      await on.close()
    }
  }

  action leave() {
    skip if running

    if await leaving.may_close(is_changed) { await on.close() }
  }

  action remove(change: Change) {
    skip if running

    loop {
      effect = effect_of(change)
      if not await dialog.confirm(
        "Remove this {noun}?",
        detail: "{effect}You can undo this.",
        accept: "Yes, remove it",
        is_destructive: true,
      ) {
        return
      }

      // Another tab may have added entries or decisions since they were counted.
      if change is not :remove_directory(_) or effect == effect_of(change) { break }
    }

    if records.apply(change, "The {noun} is removed.") {
      follow(change)
      await on.close()
    }
  }

  <dialog.AlertDialog class="editor" aria-label={heading} on.close={leave()}>
    <form on.submit={save()}>
      <h2>{heading}</h2>
      <div class="halves" class.wide-preview={has_wide_preview}>
        <div class="part">children()</div>
        <aside class="part slip">
          preview()
          match outcome {
            :ready(:add_entries(_, _)) => {}
            :ready(:add_source(address, details)) => <Arrival item={Source { address, details }}/>
            :ready(change) => <Moves change={change}/>
            :unfinished(problem) => <p class="problem" role="status">{problem.message}</p>
          }
        </aside>
      </div>
      <footer>
        if removal is some(change) {
          <button type="button" class="ghost danger remove" on.click={remove(change)}>
            "Remove"
          </button>
        }
        <button type="button" on.click={leave()}>"Cancel"</button>
        <button class="primary" disabled={outcome is not :ready(_)}>"Save"</button>
      </footer>
    </form>
  </dialog.AlertDialog>
}
