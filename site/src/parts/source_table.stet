// A table of sources to search and sort, which Sources and a directory's screen both have.
import fields
import extra/data_table { Column, DataTable, FilterOption, Query, column }
import ../records
import ../rules/borrowing { Borrowed }
import ../rules/index { PlacedSource }
import ../rules/naming
import ../rules/placement { Status }
import ../rules/source { Kind }
import ./rows { StatusBadge, Written }

// Links name these fields, as in "?sort=title". Only those that a column shows are searched. The
// date's column sorts by `year`, since "the 1920s" doesn't sort as text.
data Line {
  id: Int,
  position: Int,
  title: Text,
  shelf_mark: Text,
  kind: Kind,
  address: Text,
  borrowed: Borrowed,
  date: Text,
  year: Int,
  buildings: Text,
  status: Status,
}

Line is fields.Fields

fn lines_of(sources: [PlacedSource]) -> List<Line> {
  var lines = List<Line>()
  for at, placed in sources {
    item = records.archive.sources[placed.source]
    lines.push(Line {
      id: Int(placed.source),
      position: at + 1,
      title: item.details.title,
      shelf_mark: item.details.shelf_mark,
      kind: item.details.kind,
      address: item.address,
      borrowed: item.borrowed(),
      date: item.details.date.written,
      year: item.details.date.span.middle(),
      buildings: naming.titles(records.index.places, placed.placement.buildings),
      status: placed.placement.status,
    })
  }

  lines
}

const statuses = Status.all.map(it => FilterOption { value: it.name, label: it.label })

pub const buildings_column = column("buildings", "Listed under", cell_class: "wrap")
pub const status_column = column("status", "Status", options: statuses)

pub const address_column = column(
  "address",
  "Address, as written",
  cell_class: "wrap",
  also_shows: ["borrowed.repeated", "borrowed.heading"],
)

pub view SourceTable(
  sources: [PlacedSource],
  columns: [Column],
  default_sort: Str,
  label: Str,
  empty: Str,
  query: Query,
  on.query: Query,
) {
  live lines = lines_of(sources)
  live table = data_table.table(
    @lines,
    line => "{line.id}",
    columns,
    query,
    default_sort: default_sort,
    on.query: on.query(value),
  )

  <DataTable table={@table} label={label} empty={empty}>
    view cell(line, field) {
      match field {
        "position" => "{line.position}"
        "title" => <a class="row-link" href="/sources/{line.id}">{line.title}</a>
        "kind" => "{line.kind.label}"
        "address" => <Written address={line.address} borrowed={line.borrowed}/>
        "year" => "{line.date}"
        "status" => <StatusBadge status={line.status}/>
        else => "{line.buildings}"
      }
    }
  </DataTable>
}
