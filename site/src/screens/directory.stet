// A directory's screen.
import ../app { Shell }
import ../forms/directory_draft { DirectoryDraft }
import ../forms/directory_form { DirectoryForm }
import ../parts/rows { Missing }
import ../records
import ../rules/directory { Directory, DirectoryId }

view DirectoryScreen(number: Int) at "/directories/{number}" in Shell {
  id = DirectoryId(number)

  if records.archive.directories.get(id) is some(book) {
    <Book id={id} book={book}/>
  } else {
    <Missing what="directory"/>
  }
}

view Book(id: DirectoryId, book: Directory) {
  var editing: DirectoryDraft? = none

  <title>{book.name}</title>
  <main class="flow">
    <header>
      <hgroup>
        <h1>{book.name}</h1>
        <p>{book.citation()}</p>
      </hgroup>
      <button on.click={@editing = directory_draft.start(id, book)}>"Correct this record"</button>
    </header>
  </main>
  if @editing is some(initial) {
    <DirectoryForm initial={initial} on.close={@editing = none}/>
  }
}
