// The sources that the records can't settle by themselves.
import ../app { Shell }
import ../parts/rows { SourceRow, StatusBadge }
import ../records
import ../rules/naming

view Undecided() at "/undecided" in Shell {
  <title>"To decide"</title>
  <main class="flow">
    <hgroup>
      <h1>"To decide"</h1>
      <p>
        "The records can’t settle these. Each stays under every building that it could mean, until someone decides."
      </p>
    </hgroup>
    if records.undecided.is_empty() {
      <p class="empty">"Nothing is waiting. Every source has its building."</p>
    }
    <ul class="tray">
      for placed in records.undecided {
        <SourceRow id={placed.source}>
          <p class="muted">
            "Listed under {naming.titles(records.index.places, placed.placement.buildings)}."
          </p>
          if placed.placement.doubt is none {
            <StatusBadge status={placed.placement.status}/>
          } else {
            <span class="badge warning">"Decision in doubt"</span>
          }
        </SourceRow>
      }
    </ul>
  </main>
}
