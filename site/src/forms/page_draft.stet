// A directory's page as it's being pasted.
import ../rules/archive { Change }
import ../rules/directory { DirectoryId }
import ../rules/paste { Content }
import ./draft { Problem }

pub fn finish(id: DirectoryId, contents: [Content]) -> Change {
  // Saving needs a new entry and no problems, and asks for just the entries that are shown as new.
  claim succeeds
    == ((any content in contents { content is :new_entry(_) })
      and every content in contents { content is not :problem(_) })
  claim if succeeds { result == :add_entries(id, paste.new_entries(contents)) }

  if contents.find_where(content => content is :problem(_)) is some(at) {
    fail Problem {
      message: "Mend or delete each problem before saving. The first is line {at + 1}.",
    }
  }

  if contents.any(content => content is :new_entry(_)) {
    return :add_entries(id, paste.new_entries(contents))
  }

  if contents.any(content => content is :already_entered(_)) {
    fail Problem { message: "Every entry is already entered, so there’s nothing to save." }
  }

  fail Problem { message: "Paste some entries, one to a line." }
}
