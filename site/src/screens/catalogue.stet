// The directories, and every source in a table to search and sort.
import extra/data_table { FilterOption, Query, column }
import ../app { Shell }
import ../forms/directory_draft { DirectoryDraft }
import ../forms/directory_form { DirectoryForm }
import ../forms/source_draft { SourceDraft }
import ../forms/source_form { SourceForm }
import ../parts/source_table { SourceTable }
import ../records
import ../rules/source { Kind }

const kinds = Kind.all.map(it => FilterOption { value: it.name, label: it.label })

const columns = [
  column("title", "Source", cell_class: "wrap", also_shows: ["shelf_mark"]),
  column("kind", "Kind", options: kinds),
  source_table.address_column,
  column("year", "Date", also_shows: ["date"]),
  source_table.buildings_column,
  source_table.status_column,
]

view Catalogue(
  edit search: Text = "",
  edit filter: Text = "",
  edit sort: Text = "",
  edit page: Int = 1,
  edit page_size: Int = 25,
) at "/sources" in Shell {
  var is_adding = false
  var is_adding_directory = false
  live query = Query {
    search: @search,
    filter: @filter,
    sort: @sort,
    page: @page,
    page_size: @page_size,
  }

  <title>"Sources"</title>
  <main class="flow">
    <header>
      <hgroup>
        <h1>"Sources"</h1>
        <p>
          "{records.archive.sources.size.with_noun("source", "sources")}, with every address exactly as it was written."
        </p>
      </hgroup>
      <div class="row">
        <button on.click={@is_adding_directory = true}>"Add a directory"</button>
        <button class="primary" on.click={@is_adding = true}>"Add a source"</button>
      </div>
    </header>
    <Directories/>
    <SourceTable
      sources={records.index.sources}
      columns={columns}
      default_sort="year"
      label="Sources"
      empty="There are no sources yet."
      query={@query}
      on.query={(@search, @filter, @sort, @page, @page_size) = value.parts()}
    />
  </main>
  if @is_adding {
    <SourceForm initial={SourceDraft {}} on.close={@is_adding = false}/>
  }
  if @is_adding_directory {
    <DirectoryForm initial={DirectoryDraft {}} on.close={@is_adding_directory = false}/>
  }
}

view Directories() {
  if records.archive.directories.is_empty() { return }

  <div class="part" id="directories">
    <h2>"Directories"</h2>
    <ul class="shelf">
      for id, book in records.archive.directories key id {
        count = records.archive.entries_in(id).size
        <li class="slip">
          <a href="/directories/{Int(id)}">{book.name}</a>
          <small>"{book.citation()} · {count.with_noun("entry", "entries")}"</small>
        </li>
      }
    </ul>
  </div>
}
