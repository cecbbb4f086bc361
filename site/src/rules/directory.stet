// A book of names and addresses, which is entered a page at a time.
import ./borrowing { Borrowed }
import ./dating { Dating }

pub type DirectoryId = distinct Int

pub data Directory { name: Text, date: Dating, shelf_mark: Text = "" }

// An entry as its page gives it. Two that are equal, letter for letter, are the same entry.
pub data PageEntry { title: Text, address: Text, borrowed: Borrowed = Borrowed {} }

// Tells one edition from another.
pub fn Directory.citation(self) -> Text {
  if @shelf_mark.is_empty() { @date.written } else { "{@date.written} · {@shelf_mark}" }
}
