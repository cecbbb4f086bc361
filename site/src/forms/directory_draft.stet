// A directory as it's being typed.
import ../rules/dating
import ../rules/directory { Directory, DirectoryId }
import ../rules/years { Year }
import ./draft { Problem }

pub data DirectoryDraft {
  id: DirectoryId? = none,
  name: Text = "",
  date: Text = "",
  shelf_mark: Text = "",
}

pub fn start(id: DirectoryId, saved: Directory) -> DirectoryDraft {
  DirectoryDraft { id, name: saved.name, date: saved.date.written, shelf_mark: saved.shelf_mark }
}

pub fn DirectoryDraft.finish(self, today: Year) -> Directory {
  // Its date is read just as a source's is.
  claim if succeeds { dating.parse(@date) == result.date }

  if @name.is_blank() { fail Problem { message: "Give the directory its name." } }
  Directory {
    name: @name.trim(),
    date: draft.read_date(@date, "the directory’s date", today),
    shelf_mark: @shelf_mark.trim(),
  }
}
