// The dialog in which a record is added, corrected or removed. Beside the fields, it shows what
// saving would do to the index.
import router
import widgets/dialog
import ../parts/moves { Moves }
import ../records
import ../rules/archive { Archive, Change }
import ../rules/index { Index }
import ./draft { Outcome }
import ./leaving

// How a form's record is removed. `exit` is where to go afterwards, if this screen was its own.
// `losses` says what would go with it, if that's more than the record itself.
pub data Removal { change: Change, exit: Href? = none, losses: (fn(Archive) -> Text)? = none }

fn Removal.what_goes(self) -> Text? { (try @losses)(records.archive) }

fn Removal.what_moves(self) -> Text? {
  moving = index.moves(records.index, Index.after(records.archive, @change)).size
  if moving == 0 { none } else { "{moving.with_noun("source", "sources")} would move." }
}

// `noun` names the kind of record, and `removal` is none for one that's new. `is_changed` says
// whether closing would lose any typing. `on.saved` comes just before the form closes.
pub view Editor(
  heading: Str,
  noun: Str,
  outcome: Outcome,
  is_changed: Bool,
  removal: Removal?,
  has_wide_preview: Bool = false,
  on.saved,
  on.close,
  children: view(),
  preview: view() = view() {
    if outcome is :ready(change) { <Moves change={change}/> }
  },
) {
  var seen = records.archive

  task guard_typing {
    run while is_changed

    await leaving.guard()
  }

  action save() {
    skip if running

    :ready(change) = outcome else return
    if await records.apply_form(change, @seen, "The {noun} is saved.") {
      await on.saved()
      await on.close()
    }
  }

  action leave() {
    skip if running

    if await leaving.may_close(is_changed) { await on.close() }
  }

  action remove(asked: Removal) {
    skip if running

    loop {
      going = asked.what_goes()
      effect = going else asked.what_moves()
      if not await dialog.confirm(
        "Remove this {noun}?",
        detail: "{effect.map(it => "{it} ") else ""}You can undo this.",
        accept: "Yes, remove it",
        is_destructive: true,
      ) {
        return
      }

      // A yes covers only the losses that it was told of, and another tab may have added to them.
      if going == asked.what_goes() { break }
    }

    if records.apply(asked.change, "The {noun} is removed.") {
      if asked.exit is some(exit) { router.replace(exit) }
      await on.close()
    }
  }

  <dialog.AlertDialog class="editor" aria-label={heading} on.close={leave()}>
    <form on.submit={save()}>
      <h2>{heading}</h2>
      <div class="halves" class.wide-preview={has_wide_preview}>
        <div class="part">children()</div>
        <aside class="part slip">
          preview()
          if outcome is :unfinished(problem) {
            <p class="problem" role="status">{problem.message}</p>
          }
        </aside>
      </div>
      <footer>
        if removal is some(asked) {
          <button type="button" class="ghost danger remove" on.click={remove(asked)}>
            "Remove"
          </button>
        }
        <button type="button" on.click={leave()}>"Cancel"</button>
        <button class="primary" disabled={outcome is not :ready(_)}>"Save"</button>
      </footer>
    </form>
  </dialog.AlertDialog>
}
