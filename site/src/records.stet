// The archive that this browser keeps, and the index that follows from it.
import router
import storage
import time
import extra/undo
import widgets/dialog
import widgets/toasts
import ./rules/archive { Archive, Change }
import ./rules/index { Index }
import ./rules/years { Year }
import ./sample/larkholt

pub const sample = larkholt.records()

var history = undo.History<Archive>.new(max_steps: 100)

// Undoing past another tab's change would erase that tab's work.
live saved = storage.slot("archive", sample, on.outside_change: @history.clear())

// Once a save has failed, the slot stops taking other tabs' saves. They show only in that the saved
// text is no longer the `last_heard`.
live other_tabs = storage.watch("archive", on.outside_change: if @saved.has_failed { catch_up() })
var last_heard: Text? = none

// Whether another tab has saved since this one failed to. Each then has work that the other lacks.
pub var is_overtaken = false

var keeps_unreadable = false

pub var this_year: Year = Year.of(time.date(Clock.now()).year) else years.latest

pub live archive = @saved.value
pub live town = @archive.town
pub live index = Index.of(@archive)
pub live undecided = @index.undecided()
pub live is_unreadable = @saved.is_unreadable
pub live is_crowded_out = @saved.has_failed and @keeps_unreadable
pub live can_undo = @history.can_undo() and not @is_overtaken
pub live can_redo = @history.can_redo() and not @is_overtaken

// Changes that the browser couldn't save last only as long as this page, so it asks before it goes.
live leaving = router.hold_before_leaving(@saved.has_failed, "Lose the changes that aren’t saved?")

// Going to another screen loses nothing.
task allow_other_screens {
  run while @leaving.is_held

  @leaving.go_on()
}

// Where there are saved records that couldn't be read. The slot copies them aside before it saves
// over them, to "archive.unread", then "archive.unread.2" and so on.
fn unreadable_keys() -> List<Text> {
  Storage.keys(:local).filter(
    key => key.starts_with("archive.unread")
      or (key == "archive" and @is_unreadable and not @is_overtaken)
  )
}

// A save that failed part of the way may have left the same text under two keys.
pub fn unreadable_texts() -> List<Text> {
  Set.of(unreadable_keys().filter_map(key => Storage.get(:local, key))).keys()
}

// Discards just these, since another tab may have saved something else since they were offered.
pub fn discard_unreadable(texts: [Text]) {
  if not may_change() { return }
  needs_saving = @is_unreadable or @saved.has_failed
  for key in unreadable_keys() {
    if Storage.get(:local, key) is some(text) and texts.has(text) {
      _ = Storage.set(:local, key, none)
    }
  }

  // This is no other tab's doing, so it doesn't overtake this one.
  @last_heard = Storage.get(:local, "archive")
  if needs_saving { @saved.set(@archive) }
  catch_up()
}

// Looks at what the browser has now, since a tab that was frozen may have missed a save.
fn catch_up() {
  @saved.read_again()
  text = Storage.get(:local, "archive")
  @is_overtaken = @saved.has_failed and text != @last_heard
  if not @saved.has_failed { @last_heard = text }
  @keeps_unreadable = not unreadable_keys().is_empty()
}

// Takes in any save that this tab has missed. If it can't, it says why and returns false.
pub fn may_change() -> Bool {
  catch_up()
  if @is_overtaken {
    toasts.show(
      "Another tab has saved, so nothing was changed. Download a copy from Backup, then reload.",
      kind: :error,
    )
  }

  not @is_overtaken
}

// Makes a change and shows `notice`, or else says why not and returns false.
pub fn apply(change: Change, notice: Str) -> ignorable Bool {
  if not may_change() { return false }
  before = @saved.change(it => it.save(change)) catch refusal {
    toasts.show(refusal.message, kind: :error)
    return false
  }

  if before != @archive { @history.record(before) }
  if not @saved.has_failed { toasts.show(notice, kind: :success) }
  true
}

// Like `apply`, for a form that was opened on `seen`. It asks before it undoes another tab's work.
pub fn apply_form(change: Change, seen: Archive, notice: Str) -> Bool {
  if @archive.would_overwrite(seen, change)
      and not await dialog.confirm(
        "Another tab has changed this record since you opened it",
        detail: "Saving would replace that change with what’s in this form.",
        accept: "Save over it",
        decline: "Keep editing",
        is_destructive: true,
      ) {
    return false
  }

  apply(change, notice)
}

// Puts another archive in this one's place, as one step that can be undone.
pub fn replace_all(other: Archive) {
  if not may_change() { return }
  @history.record(@archive)
  restore(other)
}

pub fn step_back() {
  if not may_change() { return }
  var restored = copy @archive
  if @history.undo(edit restored) { restore(restored) }
}

pub fn step_forward() {
  if not may_change() { return }
  var restored = copy @archive
  if @history.redo(edit restored) { restore(restored) }
}

fn restore(other: Archive) { @saved.set(@archive.replaced_by(other)) }
