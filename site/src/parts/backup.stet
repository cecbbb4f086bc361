// The dialog in which the records are downloaded or replaced, and unreadable ones are seen to.
import browser
import json
import uploads
import widgets/dialog
import ../records
import ../rules/archive { Archive }
import ../saving
import ../unreadable

// Only a damaged file has a next id as high as this. Opening it would use up the ids for good.
const absurd_id = 1 << 53

pub view Backup(on.close) {
  var problem = ""
  var lots = unreadable.texts()

  fn download() {
    Files.download(File([json.encode(records.archive)], "house-history-index.json"))
  }

  action open(file: File) {
    skip if running

    text = await Files.read_text(file) else ""
    if json.try_decode<Archive>(text) is some(opened) and opened.next_id < absurd_id {
      @problem = ""
      offer(opened, "this copy")
    } else {
      @problem = "That file isn’t a copy of the index, or it’s damaged. Nothing has changed."
    }
  }

  action offer(other: Archive, what: Text) {
    skip if running

    if not saving.catch_up_or_refuse() { return }
    detail = "It has {other.sources.size.with_noun("source", "sources")}. You can undo this until you leave or reload the page."
    if await dialog.confirm(
      "Replace all the records with {what}?",
      detail: detail,
      accept: "Replace",
      is_destructive: true,
    ) {
      records.replace_all(other)
      await on.close()
    }
  }

  action discard() {
    skip if running

    if not saving.catch_up_or_refuse() { return }
    if await dialog.confirm(
      "Discard the unreadable records?",
      detail: "This can’t be undone, so download them first if they may be wanted. The index that’s showing is kept.",
      accept: "Discard",
      is_destructive: true,
    ) {
      unreadable.discard(@lots)
      @lots = unreadable.texts()
    }
  }

  <dialog.Dialog aria-label="Keeping the records" on.close={on.close()}>
    <div class="part">
      <h2>"Keeping the records"</h2>
      <p>"They’re saved in this browser and nowhere else, so download a copy now and then."</p>
      <div class="row">
        <button class="primary" on.click={download()}>"Download a copy"</button>
        <uploads.FileButton
          accept=".json"
          multiple={false}
          on.files={for file in value { open(file) }}
        >
          "Open a copy"
        </uploads.FileButton>
      </div>
      if not @lots.is_empty() {
        <p>
          "This browser also has records that couldn’t be read. Someone may be able to mend them, but they take up room."
        </p>
        <div class="row">
          for at, text in @lots key at {
            <button on.click={Files.download(File([text], "house-history-unreadable.json"))}>
              "Download the unreadable records"
              if @lots.size > 1 { " ({at + 1} of {@lots.size})" }
            </button>
          }
          <button class="danger" on.click={discard()}>"Discard the unreadable records"</button>
        </div>
      }
      if not @problem.is_empty() { <p class="alert danger" role="alert">{@problem}</p> }
      <div class="row">
        <button class="ghost" on.click={offer(records.sample, "the sample")}>
          "Restore the sample"
        </button>
        <button class="ghost" on.click={offer(Archive(), "an empty index")}>"Start empty"</button>
        <button class="end" on.click={on.close()}>"Close"</button>
      </div>
    </div>
  </dialog.Dialog>
}
