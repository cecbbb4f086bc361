// Reads a pasted page of a directory, a line at a time.
import unicode
import ./borrowing { Borrowed }
import ./directory { PageEntry }

pub table Fault | message: Str {
  undivided     | "This needs a tab or “|” before its address, or a colon at its end."
  no_title      | "This entry has no title."
  no_address    | "This entry has no address."
}

// A heading is empty if it only ends the one before.
pub type Content =
  | blank
  | heading(Text)
  | new_entry(PageEntry)
  | already_entered(PageEntry)
  | problem(Fault)

// What one line says, before anything is borrowed.
type Line = blank | heading(Text) | entry(title: Text, address: Text) | problem(Fault)

// Returns what each line holds. `entered` has the entries that the directory has already.
pub fn read(page: Str, entered: Set<PageEntry>) -> List<Content> {
  spec alone = read_alone(page)

  // An entry is skipped just if the directory or an earlier line has it, and that changes no other.
  claim result.size == alone.size
  claim every at, content in alone {
    result[at]
      == if content is :new_entry(entry) and (entered.has(entry) or alone[..at].has(content)) {
        Content.already_entered(entry)
      } else {
        content
      }
  }

  // So each of the page's entries that the directory lacks is new just once, and nothing else is.
  claim new_entries(result).all_distinct(entry => entry)
  claim every entry: PageEntry {
    new_entries(result).has(entry) == (alone.has(:new_entry(entry)) and not entered.has(entry))
  }

  var contents = List<Content>(), seen = copy entered
  for at, content in read_alone(page) {
    invariant every entry: PageEntry {
      seen.has(entry) == (entered.has(entry) or alone[..at].has(:new_entry(entry)))
    }

    invariant every entry: PageEntry {
      contents.has(:new_entry(entry)) == (seen.has(entry) and not entered.has(entry))
    }

    invariant every later in 0..contents.size {
      every earlier in 0..later {
        contents[later] is not :new_entry(_) or contents[earlier] != contents[later]
      }
    }

    if content is :new_entry(entry) {
      contents.push(if seen.has(entry) { :already_entered(entry) } else { content })
      seen.add(entry)
    } else {
      contents.push(content)
    }
  }

  contents
}

// Reads the page as if every entry were new.
pub fn read_alone(page: Str) -> List<Content> {
  // No line is dropped, and each entry has the title and the address of its own line.
  claim result.size == page.lines().size
  claim every at, line in page.lines() {
    match read_line(line) {
      :blank => result[at] == :blank
      :heading(words) => result[at] == :heading(words)
      :problem(fault) => result[at] == :problem(fault)
      :entry(title, address) =>
        result[at] is :new_entry(entry) and entry.title == title and entry.address == address
    }
  }

  var contents = List<Content>(), heading = "", above = ""
  for line in page.lines() {
    match read_line(line) {
      :blank => contents.push(:blank)
      :problem(fault) => contents.push(:problem(fault))
      :heading(words) => {
        (heading, above) = (words, "")
        contents.push(:heading(words))
      }
      :entry(title, address) => {
        repeated = borrowing.repeated_from(above, address)
        above = borrowing.filled_in(address, repeated)
        contents.push(:new_entry(PageEntry {
          title,
          address,
          borrowed: Borrowed { repeated, heading },
        }))
      }
    }
  }

  contents
}

const dividers = ascii_set("\t|")

fn read_line(line: Str) -> Line {
  // Only a blank line is passed over, and a line with a divider is an entry or else a problem.
  claim (result == :blank) == line.is_blank()
  claim if result is :heading(_) { not line.has('|') and not line.has('\t') }

  // An entry is the two sides of the first divider, which lose only the spaces at their ends.
  claim if result is :entry(title, address) {
    line.bytes.find_where(byte => byte is '|' | '\t') is some(at)
      and title == unicode.trim(line[..at])
      and address == unicode.trim(line[at + 1..])
  }

  if line.is_blank() { return :blank }
  at = line.bytes.find_in(dividers) else {
    words = unicode.trim(line).strip_suffix(":") else return :problem(:undivided)
    return :heading(unicode.trim(words))
  }

  (title, address) = (unicode.trim(line[..at]), unicode.trim(line[at + 1..]))
  if title.is_blank() { return :problem(:no_title) }
  if address.is_blank() { :problem(:no_address) } else { :entry(title, address) }
}

pub fn Content.entry(self) -> PageEntry? {
  if self is :new_entry(entry) | :already_entered(entry) { entry } else { none }
}

pub fn new_entries(contents: [Content]) -> List<PageEntry> {
  claim every entry: PageEntry { result.has(entry) == contents.has(:new_entry(entry)) }

  contents.filter_map(content => if content is :new_entry(entry) { entry } else { none })
}
