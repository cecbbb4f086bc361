// Reads a pasted page of a directory, a line at a time.
import unicode
import ./borrowing { Borrowed }
import ./directory { PageEntry }

pub table Fault | message: Str {
  undivided     | "This needs a tab or “|” before its address, or a colon at its end."
  no_title      | "This entry has no title."
  no_address    | "This entry has no address."
}

// A heading is empty if it only ends the one before.
pub type Content =
  | blank
  | heading(Text)
  | new_entry(PageEntry)
  | already_entered(PageEntry)
  | problem(Fault)

// What one line says, before anything is borrowed.
type Line = blank | heading(Text) | entry(title: Text, address: Text) | problem(Fault)

// Returns what each line holds. `entered` has the entries that the directory has already.
pub fn read(page: Str, entered: Set<PageEntry>) -> List<Content> {
  var contents = List<Content>(), seen = copy entered, heading = "", above = ""
  for line in page.lines() {
    match read_line(line) {
      :blank => contents.push(:blank)
      :problem(fault) => contents.push(:problem(fault))
      :heading(words) => {
        (heading, above) = (words, "")
        contents.push(:heading(words))
      }
      :entry(title, address) => {
        repeated = borrowing.repeated_from(above, address)
        entry = PageEntry { title, address, borrowed: Borrowed { repeated, heading } }
        above = borrowing.filled_in(address, repeated)
        contents.push(if seen.has(entry) { :already_entered(entry) } else { :new_entry(entry) })
        seen.add(entry)
      }
    }
  }

  contents
}

const dividers = ascii_set("\t|")

fn read_line(line: Str) -> Line {
  if line.is_blank() { return :blank }
  at = line.bytes.find_in(dividers) else {
    words = unicode.trim(line).strip_suffix(":") else return :problem(:undivided)
    return :heading(unicode.trim(words))
  }

  (title, address) = (unicode.trim(line[..at]), unicode.trim(line[at + 1..]))
  if title.is_blank() { return :problem(:no_title) }
  if address.is_blank() { :problem(:no_address) } else { :entry(title, address) }
}

pub fn Content.entry(self) -> PageEntry? {
  if self is :new_entry(entry) | :already_entered(entry) { entry } else { none }
}

pub fn new_entries(contents: [Content]) -> List<PageEntry> {
  contents.filter_map(content => if content is :new_entry(entry) { entry } else { none })
}
