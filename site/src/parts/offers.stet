// The other sources with the same address, which can be ticked in a decision's form.
import fields
import extra/data_table { column }
import ../records
import ../rules/alike
import ../rules/fitting { Mark }
import ../rules/source { SourceId }
import ../rules/town { BuildingId }
import ./rows { Written }

// These aren't searched or sorted, so the table needs only the title that labels each tick box.
pub data Offer { id: Int, title: Text }
pub Offer is fields.Fields

pub fn along_with(opened: SourceId) -> List<Offer> {
  ids = alike.offered(records.archive, records.index, opened)
  ids.map(id => Offer { id: Int(id), title: records.archive.sources[id].details.title })
}

pub fn marks_under(chosen: BuildingId?) -> Map<SourceId, Mark> {
  building = chosen else return Map()
  fitting.marks(records.archive, records.index, building)
}

pub const columns = [
  column("title", "Title", sortable: false, cell_class: "wrap"),
  column("address", "Address, as written", sortable: false, cell_class: "wrap", has_data: false),
  column("date", "Date", sortable: false, width: 120, cell_class: "wrap", has_data: false),
]

pub view Offers(table: data_table.table<Offer>, marks: Map<SourceId, Mark>) {
  <div id="offers">
    <h3>"Others with the same address"</h3>
    <div class="row">
      <button type="button" class="small" on.click={table.select_all()}>"Tick all"</button>
      <button
        type="button"
        class="small"
        disabled={table.selected.is_empty()}
        on.click={table.clear_selection()}
      >
        "Clear ticks"
      </button>
      <small role="status">
        "{table.selected.size.with_commas()} of {table.records.size.with_commas()} ticked"
      </small>
    </div>
    <data_table.Table table={table} label="Others with the same address" class="offers">
      view cell(offer, field) {
        item = records.archive.sources.get(SourceId(offer.id)) else return
        match field {
          "title" => "{offer.title}"
          "address" => <span>
            <Written address={item.address} borrowed={item.borrowed()}/>
            if not item.details.read_as.is_empty() {
              " " <small>"Read as {item.details.read_as}"</small>
            }
          </span>
          else => <span>
            "{item.details.date.written}"
            if marks.get(SourceId(offer.id)) is some(mark) {
              " " <span class="badge warning">{mark.label}</span>
            }
          </span>
        }
      }
    </data_table.Table>
  </div>
}
