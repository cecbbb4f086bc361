// How a source or a building is shown in a list.
import icons { Icon }
import ../records
import ../rules/borrowing { Borrowed }
import ../rules/naming
import ../rules/placement { Status }
import ../rules/source { Details, Kind, SourceId }
import ../rules/town { BuildingId }
import ./elevation { Elevation }

// Every written address is drawn by this, whose style keeps even its spacing.
pub view Written(address: Str, borrowed: Borrowed) {
  <q class="written">{address}</q>
  if borrowed != Borrowed {} { " " <BorrowedWords borrowed={borrowed}/> }
}

pub view BorrowedWords(borrowed: Borrowed) {
  <span class="borrowed">"borrowed: " <q>{borrowed.words()}</q></span>
}

pub view StatusBadge(status: Status) {
  <span
    class="badge"
    class.success={status is :certain | :decided}
    class.warning={status == :possible}
    class.danger={status == :unplaced}
  >
    {status.label}
  </span>
}

table icon_for(kind: Kind) -> icons.Drawing {
  :photograph => icons.camera
  :directory  => icons.book_open_text
  :newspaper  => icons.newspaper
  :letter     => icons.mail
  :deed       => icons.scroll_text
}

view Thumbnail(details: Details) {
  if details.sketch is some(facade) {
    <Elevation facade={facade} is_print={true}/>
  } else {
    <span class="document"><Icon name={icon_for(details.kind)}/></span>
  }
}

// The children go under the row's own lines.
pub view SourceRow(id: SourceId, children: view()) {
  found = records.archive.sources.get(id) else return

  <li class="record">
    <Thumbnail details={found.details}/>
    <div>
      <a class="title" href="/sources/{Int(id)}">{found.details.title}</a>
      <span class="citation">
        <Written address={found.address} borrowed={found.borrowed()}/>
        " · {found.details.date.written}"
      </span>
      children()
    </div>
  </li>
}

pub view BuildingRow(id: BuildingId, children: view()) {
  building = records.town.buildings.get(id) else return

  <li class="record">
    <Elevation facade={building.facade}/>
    <div>
      <a class="title" href="/buildings/{Int(id)}">{naming.title(records.index.places, id)}</a>
      <small>{naming.subtitle(records.index.places, id)}</small>
      children()
    </div>
  </li>
}

pub view Missing(what: Str) {
  <title>"Not found"</title>
  <main class="flow narrow">
    <h1>"This {what} isn’t in the index"</h1>
    <p>"It may have been removed. " <a href="/">"Back to the map"</a></p>
  </main>
}
