import ../parts/page_preview { PagePreview }
import ../records
import ../rules/directory { DirectoryId }
import ../rules/paste
import ./draft { Problem }
import ./editor { Editor }
import ./page_draft

pub view PageForm(id: DirectoryId, on.close) {
  var page = ""
  live book = records.archive.directories.get(id)
  live entered = records.archive.entered(id)
  live contents = paste.read(@page, @entered)
  live outcome = if @book is none {
    :unfinished(Problem { message: "This directory is no longer in the index." })
  } else {
    draft.outcome_of(() => page_draft.finish(id, @contents))
  }

  <Editor
    heading="Paste a page"
    noun="page"
    outcome={@outcome}
    is_changed={not @page.is_blank()}
    removal={none}
    has_wide_preview={true}
    on.close={on.close()}
  >
    <label>
      "Lines of the page"
      <textarea
        aria-label="Lines of the page"
        autocapitalize="off"
        autocorrect="off"
        spellcheck="false"
        value={edit @page}
      ></textarea>
      <small>
        "Put a tab or “|” between each title and its address. A line such as “HIGH STREET:” is a heading, and “do.” repeats from the entry above."
      </small>
    </label>
    view preview() {
      if @book is some(book) {
        <PagePreview id={id} book={book} page={@page} contents={@contents}/>
      }
    }
  </Editor>
}
