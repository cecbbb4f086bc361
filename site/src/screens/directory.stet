// A directory's screen, which has its entries in the order entered.
import fields
import extra/data_table { DataTable, Query, column }
import ../app { Shell }
import ../forms/directory_draft { DirectoryDraft }
import ../forms/directory_form { DirectoryForm }
import ../forms/page_form { PageForm }
import ../parts/rows { Missing, StatusBadge, Written }
import ../records
import ../rules/borrowing { Borrowed }
import ../rules/directory { Directory, DirectoryId }
import ../rules/naming
import ../rules/placement { Status }

data Line {
  id: Int,
  position: Int,
  title: Text,
  address: Text,
  borrowed: Borrowed,
  buildings: Text,
  status: Status,
}

Line is fields.Fields

// The entries all have one date, so the index has them in the order entered.
fn lines_of(id: DirectoryId) -> List<Line> {
  var lines = List<Line>()
  for entry in records.index.entries {
    item = records.archive.sources[entry.source]
    if not item.is_in(id) { continue }
    lines.push(Line {
      id: Int(entry.source),
      position: lines.size + 1,
      title: item.details.title,
      address: item.address,
      borrowed: item.borrowed(),
      buildings: naming.titles(records.index.places, entry.placement.buildings),
      status: entry.placement.status,
    })
  }

  lines
}

const columns = [
  column("position", "No.", cell_class: "wide-only", searchable: false),
  column("title", "Entry", cell_class: "wrap"),
  column("address", "Address, as written", cell_class: "wrap", also_shows: [
    "borrowed.repeated", "borrowed.heading",
  ]),
  column("buildings", "Listed under", cell_class: "wrap"),
  column("status", "Status", options: rows.status_options),
]

view DirectoryScreen(
  number: Int,
  edit search: Text = "",
  edit filter: Text = "",
  edit sort: Text = "",
  edit page: Int = 1,
  edit page_size: Int = 25,
) at "/directories/{number}" in Shell {
  var pasting: DirectoryId? = none

  id = DirectoryId(number)

  if records.archive.directories.get(id) is some(book) {
    <Book
      key={id}
      id={id}
      book={book}
      query={Query {
        search: @search,
        filter: @filter,
        sort: @sort,
        page: @page,
        page_size: @page_size,
      }}
      on.query={(@search, @filter, @sort, @page, @page_size) = value.parts()}
      on.paste_page={@pasting = id}
    />
  } else {
    <Missing what="directory"/>
  }

  // This stays open if another tab removes the directory, so that the paste isn't lost.
  if @pasting is some(into) { <PageForm id={into} on.close={@pasting = none}/> }
}

view Book(id: DirectoryId, book: Directory, query: Query, on.query: Query, on.paste_page) {
  var editing: DirectoryDraft? = none
  live lines = lines_of(id)
  live table = data_table.table(
    @lines,
    line => "{line.id}",
    columns,
    query,
    default_sort: "position",
    on.query: on.query(value),
  )

  <title>{book.name}</title>
  <main class="flow">
    <header>
      <hgroup>
        <h1>{book.name}</h1>
        <p>"{book.citation()} · {@lines.size.with_noun("entry", "entries")}"</p>
      </hgroup>
      <div class="row">
        <button on.click={@editing = directory_draft.start(id, book)}>"Correct this record"</button>
        <button class="primary" on.click={on.paste_page()}>"Paste a page"</button>
      </div>
    </header>
    <DataTable table={@table} label="Entries" empty="There are no entries yet.">
      view cell(line, field) {
        match field {
          "position" => "{line.position}"
          "title" => <a class="row-link" href="/sources/{line.id}">{line.title}</a>
          "address" => <Written address={line.address} borrowed={line.borrowed}/>
          "status" => <StatusBadge status={line.status}/>
          else => "{line.buildings}"
        }
      }
    </DataTable>
  </main>
  if @editing is some(initial) {
    <DirectoryForm initial={initial} on.close={@editing = none}/>
  }
}
