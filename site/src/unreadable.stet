// Saved records that couldn't be read. They're kept until someone discards them.
import ./saving { archive_key }

// Whether the browser had any when this tab last caught up with it.
pub var are_kept = false

pub fn look_again() { @are_kept = not keys().is_empty() }

// The slot copies them aside before it saves over them, to "archive.unread", then
// "archive.unread.2" and so on.
fn keys() -> List<Text> {
  Storage.keys(:local).filter(
    key => key.starts_with("{archive_key}.unread")
      or (key == archive_key and saving.is_newest_unreadable)
  )
}

// A save that failed part of the way may have left the same text under two keys.
pub fn texts() -> List<Text> {
  Set.of(keys().filter_map(key => Storage.get(:local, key))).keys()
}

// Discards just these, since another tab may have saved something else since they were offered.
pub fn discard(offered: [Text]) {
  if not saving.catch_up_or_refuse() { return }
  going = keys().filter(key => Storage.get(:local, key) is some(text) and offered.has(text))
  saving.make_room(going)
}
