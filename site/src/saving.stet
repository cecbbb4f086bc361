// Keeps the archive in this browser, and keeps this tab from saving over another's work.
import router
import storage
import widgets/toasts
import ./records
import ./rules/archive { Archive, Change }
import ./unreadable

pub const archive_key = "archive"

// How this tab stands with what's saved. If several are true, it's the first of them.
pub type Standing =
  | overtaken    // Its last save failed, and another tab has saved since. Nothing can be changed.
  | crowded_out  // Its last save failed, and unreadable records are taking up room.
  | unreadable   // What's saved can't be read, so it started from the sample.
  | unsaved      // Its last save failed.
  | in_step      // It shows what's saved.

// Undoing past another tab's change would erase that tab's work.
live slot = storage.slot(archive_key, records.sample, on.outside_change: records.forget_steps())

// Once a save has failed, the slot stops taking other tabs' saves. They show only in that the saved
// text is no longer the `last_heard`.
live other_tabs = storage.watch(archive_key, on.outside_change: if @has_failed { catch_up() })
var last_heard: Text? = none
var is_overtaken = false

pub live archive = @slot.value
pub live has_failed = @slot.has_failed

pub live standing: Standing = if @is_overtaken {
  :overtaken
} else if @has_failed and unreadable.are_kept {
  :crowded_out
} else if @slot.is_unreadable {
  :unreadable
} else if @has_failed {
  :unsaved
} else {
  :in_step
}

// Whether the text under `archive_key` can't be read. An overtaken tab no longer knows.
pub live is_newest_unreadable = @slot.is_unreadable and not @is_overtaken

// Changes that the browser couldn't save last only as long as this page, so it asks before it goes.
live leaving = router.hold_before_leaving(@has_failed, "Lose the changes that aren’t saved?")

// Going to another screen loses nothing.
task allow_other_screens {
  run while @leaving.is_held

  @leaving.go_on()
}

fn saved_text() -> Text? { Storage.get(:local, archive_key) }

// Looks at what the browser has now, since a tab that was frozen may have missed a save.
fn catch_up() {
  @slot.read_again()
  text = saved_text()
  @is_overtaken = @has_failed and text != @last_heard
  if not @has_failed { @last_heard = text }
  unreadable.look_again()
}

// Takes in any save that this tab has missed. If it can't, it shows why and returns false. Each of
// the three ways to save, below, has to come after this has returned true.
pub fn catch_up_or_refuse() -> Bool {
  catch_up()
  if @is_overtaken {
    toasts.show(
      "Another tab has saved, so nothing was changed. Download a copy from Backup, then reload.",
      kind: :error,
    )
  }

  not @is_overtaken
}

// Returns the archive as it was, or fails with the archive's refusal.
pub fn save_change(change: Change) -> Archive { @slot.change(it => it.save(change)) }

pub fn save_instead(other: Archive) { @slot.set(@archive.replaced_by(other)) }

// Erases what's under these keys, and then saves the archive that's showing, if that wasn't saved.
pub fn make_room(keys: [Text]) {
  needs_saving = @standing != :in_step
  for key in keys { _ = Storage.set(:local, key, none) }

  // This is no other tab's doing, so it doesn't overtake this one.
  @last_heard = saved_text()
  if needs_saving { @slot.set(@archive) }
  catch_up()
}
