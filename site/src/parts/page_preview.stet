// Shows how each line of a pasted page is read, and where its entry would go.
import fields
import extra/data_table { column }
import ../records
import ../rules/directory { Directory, DirectoryId }
import ../rules/naming
import ../rules/paste { Content }
import ../rules/placement { Status }
import ../rules/source
import ./rows { StatusBadge }

type Kind = heading | new_entry | already_entered | problem

// `remark` has an entry's buildings, or what's wrong with a problem.
data Line {
  number: Int,
  kind: Kind,
  title: Text,
  wording: Text = "",
  status: Status? = none,
  remark: Text = "",
}

Line is fields.Fields

fn lines_of(id: DirectoryId, book: Directory, page: Str, contents: [Content]) -> List<Line> {
  var lines = List<Line>()
  for at, pasted in page.lines() {
    (number, content) = (at + 1, contents[at])
    if content is :heading(_) { lines.push(Line { number, kind: :heading, title: pasted }) }
    if content is :problem(fault) {
      lines.push(Line { number, kind: :problem, title: pasted, remark: fault.message })
    }

    item = source.from_entry(id, book, content.entry() else continue)
    placed = placement.place(records.index.places, item)
    lines.push(Line {
      number,
      kind: if content is :new_entry(_) { :new_entry } else { :already_entered },
      title: item.details.title,
      wording: item.full_wording(),
      status: placed.status,
      remark: naming.titles(records.index.places, placed.buildings),
    })
  }

  lines
}

fn totals(lines: [Line]) -> Text {
  fresh = lines.filter(line => line.kind == :new_entry)
  statuses = Status.all.filter_map(status => {
    count = fresh.count(line => line.status == status)
    if count == 0 { none } else { "{count.with_commas()} {status.label}" }
  })

  var text = fresh.size.with_noun("new entry", "new entries")
  if not statuses.is_empty() { text.add(": {statuses.join(", ")}") }
  skipped = lines.count(line => line.kind == :already_entered)
  if skipped > 0 { text.add(" · {skipped.with_commas()} already entered") }
  problems = lines.count(line => line.kind == :problem)
  if problems > 0 { text.add(" · {problems.with_noun("problem", "problems")}") }
  text
}

const columns = [
  column("line", "Line", sortable: false, width: 56, has_data: false),
  column("title", "Title", sortable: false, cell_class: "wrap"),
  column("wording", "Full wording", sortable: false, cell_class: "wrap"),
  column("status", "Status", sortable: false, width: 136),
  column("remark", "Listed under", sortable: false, width: 170, cell_class: "wrap"),
]

// `contents` is how the lines of `page` have been read.
pub view PagePreview(id: DirectoryId, book: Directory, page: Str, contents: [Content]) {
  live lines = lines_of(id, book, page, contents)
  live table = data_table.table(@lines, line => "{line.number}", columns, is_paged: false)

  if @lines.is_empty() { return }

  <h3 role="status">{totals(@lines)}</h3>
  <data_table.Table table={@table} label="Preview" class="lines">
    view cell(line, field) {
      match field {
        "line" => "{line.number}"
        "title" => "{line.title}"
        "wording" => <span class="wording">{line.wording}</span>
        "status" => <Standing line={line}/>
        else => <span class.danger={line.kind == :problem}>{line.remark}</span>
      }
    }
  </data_table.Table>
}

view Standing(line: Line) {
  <div class="standing">
    if line.status is some(status) { <StatusBadge status={status}/> }
    match line.kind {
      :new_entry => {}
      :already_entered => " " <span class="badge">"Already entered"</span>
      :heading => <span class="badge">"Heading"</span>
      :problem => <span class="badge danger">"Problem"</span>
    }
  </div>
}
