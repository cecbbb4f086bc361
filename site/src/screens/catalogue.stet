// The directories, and every source in a table to search and sort.
import fields
import extra/data_table { DataTable, FilterOption, Query, column }
import ../app { Shell }
import ../forms/directory_draft { DirectoryDraft }
import ../forms/directory_form { DirectoryForm }
import ../forms/source_draft { SourceDraft }
import ../forms/source_form { SourceForm }
import ../parts/rows { StatusBadge, Written }
import ../records
import ../rules/borrowing { Borrowed }
import ../rules/index { Entry }
import ../rules/naming
import ../rules/placement { Status }
import ../rules/source { Kind }

// The date's column sorts by `year`, since "the 1920s" doesn't sort as text.
data Line {
  id: Int,
  title: Text,
  shelf_mark: Text,
  kind: Kind,
  address: Text,
  borrowed: Borrowed,
  date: Text,
  year: Int,
  buildings: Text,
  status: Status,
}

Line is fields.Fields

fn line_for(entry: Entry) -> Line {
  item = records.archive.sources[entry.source]
  Line {
    id: Int(entry.source),
    title: item.details.title,
    shelf_mark: item.details.shelf_mark,
    kind: item.details.kind,
    address: item.address,
    borrowed: item.borrowed(),
    date: item.details.date.written,
    year: item.details.date.span.middle(),
    buildings: naming.titles(records.index.places, entry.placement.buildings),
    status: entry.placement.status,
  }
}

const kinds = Kind.all.map(it => FilterOption { value: it.name, label: it.label })

const columns = [
  column("title", "Source", cell_class: "wrap", also_shows: ["shelf_mark"]),
  column("kind", "Kind", options: kinds),
  column("address", "Address, as written", cell_class: "wrap", also_shows: [
    "borrowed.repeated", "borrowed.heading",
  ]),
  column("year", "Date", also_shows: ["date"]),
  column("buildings", "Listed under", cell_class: "wrap"),
  column("status", "Status", options: rows.status_options),
]

view Catalogue(
  edit search: Text = "",
  edit filter: Text = "",
  edit sort: Text = "",
  edit page: Int = 1,
  edit page_size: Int = 25,
) at "/sources" in Shell {
  var is_adding = false
  var is_adding_directory = false
  live lines = records.index.entries.map(entry => line_for(entry))
  live query = Query {
    search: @search,
    filter: @filter,
    sort: @sort,
    page: @page,
    page_size: @page_size,
  }

  live table = data_table.table(
    @lines,
    line => "{line.id}",
    columns,
    @query,
    default_sort: "year",
    on.query: (@search, @filter, @sort, @page, @page_size) = value.parts(),
  )

  <title>"Sources"</title>
  <main class="flow">
    <header>
      <hgroup>
        <h1>"Sources"</h1>
        <p>
          "{@lines.size.with_noun("source", "sources")}, with every address exactly as it was written."
        </p>
      </hgroup>
      <div class="row">
        <button on.click={@is_adding_directory = true}>"Add a directory"</button>
        <button class="primary" on.click={@is_adding = true}>"Add a source"</button>
      </div>
    </header>
    <Directories/>
    <DataTable table={@table} label="Sources" empty="There are no sources yet.">
      view cell(line, field) {
        match field {
          "title" => <a class="row-link" href="/sources/{line.id}">{line.title}</a>
          "kind" => "{line.kind.label}"
          "address" => <Written address={line.address} borrowed={line.borrowed}/>
          "year" => "{line.date}"
          "status" => <StatusBadge status={line.status}/>
          else => "{line.buildings}"
        }
      }
    </DataTable>
  </main>
  if @is_adding {
    <SourceForm initial={SourceDraft {}} on.close={@is_adding = false}/>
  }
  if @is_adding_directory {
    <DirectoryForm initial={DirectoryDraft {}} on.close={@is_adding_directory = false}/>
  }
}

view Directories() {
  if records.archive.directories.is_empty() { return }

  <div class="part" id="directories">
    <h2>"Directories"</h2>
    <ul class="shelf">
      for id, book in records.archive.directories key id {
        count = records.archive.entries_in(id).size
        <li class="slip">
          <a href="/directories/{Int(id)}">{book.name}</a>
          <small>"{book.citation()} · {count.with_noun("entry", "entries")}"</small>
        </li>
      }
    </ul>
  </div>
}
