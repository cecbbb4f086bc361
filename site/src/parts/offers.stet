// The other sources with the same address, which can be ticked in a decision's form.
import fields
import extra/data_table { column }
import ../records
import ../rules/alike
import ../rules/borrowing { Borrowed }
import ../rules/fitting { Mark }
import ../rules/source { SourceId }
import ../rules/town { BuildingId }
import ./rows { Written }

pub data Offer {
  id: Int,
  title: Text,
  address: Text,
  borrowed: Borrowed,
  read_as: Text,
  date: Text,
}

pub Offer is fields.Fields

pub fn along_with(opened: SourceId) -> List<Offer> {
  alike.offered(records.archive, records.index, opened).map(id => {
    item = records.archive.sources[id]
    Offer {
      id: Int(id),
      title: item.details.title,
      address: item.address,
      borrowed: item.borrowed(),
      read_as: item.details.read_as,
      date: item.details.date.written,
    }
  })
}

pub fn marks_under(chosen: BuildingId?) -> Map<SourceId, Mark> {
  building = chosen else return Map()
  fitting.marks(records.archive, records.index, building)
}

pub const columns = [
  column("title", "Title", sortable: false, cell_class: "wrap"),
  column("address", "Address, as written", sortable: false, cell_class: "wrap"),
  column("date", "Date", sortable: false, width: 120, cell_class: "wrap"),
]

pub view Offers(table: data_table.table<Offer>, marks: Map<SourceId, Mark>) {
  <div id="offers">
    <h3>"Others with the same address"</h3>
    <div class="row">
      <button type="button" class="small" on.click={table.select_all()}>"Tick all"</button>
      <button
        type="button"
        class="small"
        disabled={table.selected.is_empty()}
        on.click={table.clear_selection()}
      >
        "Clear ticks"
      </button>
      <small role="status">
        "{table.selected.size.with_commas()} of {table.records.size.with_commas()} ticked"
      </small>
    </div>
    <data_table.Table table={table} label="Others with the same address" class="offers">
      view cell(offer, field) {
        match field {
          "title" => "{offer.title}"
          "address" => <span>
            <Written address={offer.address} borrowed={offer.borrowed}/>
            if not offer.read_as.is_empty() { " " <small>"Read as {offer.read_as}"</small> }
          </span>
          else => <span>
            "{offer.date}"
            if marks.get(SourceId(offer.id)) is some(mark) {
              " " <span class="badge warning">{mark.label}</span>
            }
          </span>
        }
      }
    </data_table.Table>
  </div>
}
