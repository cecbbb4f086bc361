// A directory's screen, which has its entries in the order entered.
import extra/data_table { Query, column }
import ../app { Shell }
import ../forms/directory_draft { DirectoryDraft }
import ../forms/directory_form { DirectoryForm }
import ../forms/page_form { PageForm }
import ../parts/rows { Missing }
import ../parts/source_table { SourceTable }
import ../records
import ../rules/directory { Directory, DirectoryId }

const columns = [
  column("position", "No.", cell_class: "wide-only", searchable: false),
  column("title", "Entry", cell_class: "wrap"),
  source_table.address_column,
  source_table.buildings_column,
  source_table.status_column,
]

view DirectoryScreen(
  number: Int,
  edit search: Text = "",
  edit filter: Text = "",
  edit sort: Text = "",
  edit page: Int = 1,
  edit page_size: Int = 25,
) at "/directories/{number}" in Shell {
  var pasting: DirectoryId? = none

  id = DirectoryId(number)

  if records.archive.directories.get(id) is some(book) {
    <Book
      key={id}
      id={id}
      book={book}
      query={Query {
        search: @search,
        filter: @filter,
        sort: @sort,
        page: @page,
        page_size: @page_size,
      }}
      on.query={(@search, @filter, @sort, @page, @page_size) = value.parts()}
      on.paste_page={@pasting = id}
    />
  } else {
    <Missing what="directory"/>
  }

  // This stays open if another tab removes the directory, so that the paste isn't lost.
  if @pasting is some(into) { <PageForm id={into} on.close={@pasting = none}/> }
}

view Book(id: DirectoryId, book: Directory, query: Query, on.query: Query, on.paste_page) {
  var editing: DirectoryDraft? = none

  // The entries all have one date, so the index has them in the order entered.
  live entries = records.index.sources.filter(it => records.archive.sources[it.source].is_in(id))

  <title>{book.name}</title>
  <main class="flow">
    <header>
      <hgroup>
        <h1>{book.name}</h1>
        <p>"{book.citation()} · {@entries.size.with_noun("entry", "entries")}"</p>
      </hgroup>
      <div class="row">
        <button on.click={@editing = directory_draft.start(id, book)}>"Correct this record"</button>
        <button class="primary" on.click={on.paste_page()}>"Paste a page"</button>
      </div>
    </header>
    <SourceTable
      sources={@entries}
      columns={columns}
      default_sort="position"
      label="Entries"
      empty="There are no entries yet."
      query={query}
      on.query={on.query(value)}
    />
  </main>
  if @editing is some(initial) {
    <DirectoryForm initial={initial} on.close={@editing = none}/>
  }
}
