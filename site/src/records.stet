// The archive that the page shows, the index that follows from it, and changes that can be undone.
import time
import extra/undo
import widgets/dialog
import widgets/toasts
import ./rules/archive { Archive, Change }
import ./rules/index { Index }
import ./rules/years { Year }
import ./sample/larkholt
import ./saving

pub const sample = larkholt.archive()

var history = undo.History<Archive>.new(max_steps: 100)

pub var this_year: Year = Year.of(time.date(Clock.now()).year) else years.latest

pub live archive = saving.archive
pub live town = @archive.town
pub live index = Index.of(@archive)
pub live undecided = @index.undecided()
pub live can_undo = @history.can_undo() and saving.standing != :overtaken
pub live can_redo = @history.can_redo() and saving.standing != :overtaken

// The id of the record that has just been added.
pub fn newest_id() -> Int { @archive.next_id - 1 }

// Makes a change and shows `notice`, or else says why not and returns false.
pub fn apply(change: Change, notice: Str) -> ignorable Bool {
  if not saving.catch_up_or_refuse() { return false }
  before = saving.save_change(change) catch refusal {
    toasts.show(refusal.message, kind: :error)
    return false
  }

  if before != @archive { @history.record(before) }
  if not saving.has_failed { toasts.show(notice, kind: :success) }
  true
}

// Like `apply`, for a form that was opened on `seen`. It asks before it undoes another tab's work.
pub fn apply_form(change: Change, seen: Archive, notice: Str) -> Bool {
  if @archive.would_overwrite(seen, change)
      and not await dialog.confirm(
        "Another tab has changed this record since you opened it",
        detail: "Saving would replace that change with what’s in this form.",
        accept: "Save over it",
        decline: "Keep editing",
        is_destructive: true,
      ) {
    return false
  }

  apply(change, notice)
}

// Puts another archive in this one's place, as one step that can be undone.
pub fn replace_all(other: Archive) {
  if not saving.catch_up_or_refuse() { return }
  @history.record(@archive)
  saving.save_instead(other)
}

pub fn step_back() {
  if not saving.catch_up_or_refuse() { return }
  var restored = copy @archive
  if @history.undo(edit restored) { saving.save_instead(restored) }
}

pub fn step_forward() {
  if not saving.catch_up_or_refuse() { return }
  var restored = copy @archive
  if @history.redo(edit restored) { saving.save_instead(restored) }
}

pub fn forget_steps() { @history.clear() }
