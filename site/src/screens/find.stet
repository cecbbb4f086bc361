// The visitor's first screen, which asks for an address and a date.
import widgets/combobox
import ../app { Shell }
import ../map/town_map
import ../parts/atlas { Atlas }
import ../parts/fields { DateField }
import ../parts/holders { Condition, Holders }
import ../parts/rows { BuildingRow, StatusBadge }
import ../records
import ../rules/address { Address }
import ../rules/dating
import ../rules/placement { Placement }
import ../rules/reasoning
import ../rules/town { BuildingId }
import ../rules/years { Span }

const most_suggestions = 8

const examples: List<(Text, Text)> = [
  ("3 Station Rd", "the 1920s"),
  ("5 Mill Lane", "undated"),
]

fn span_asked(when: Str) -> Span? {
  match when.trim().lower_ascii() {
    "" => years.all_time
    "today" | "now" => years.only(records.this_year)
    else => dating.parse(when)?.span
  }
}

view Find(edit written: Text = "7 High Street", edit when: Text = "1900") at "/" in Shell {
  live reading = address.parse(@written, records.index.places.streets)
  live span = span_asked(@when)
  live found = @span.map(span => placement.place_by_address(records.index.places, @reading, span))
  live offered = reasoning.suggestions(records.index.places, @written)

  task show_on_map {
    restart on @span

    if @span is some(span) { town_map.turn_to(span.middle()) }
  }

  <title>"House History Index"</title>
  <Atlas sure={@found?.sure() else []} maybe={@found?.maybe() else []}>
    <header class="part">
      <p class="eyebrow">"Larkholt Local History Room"</p>
      <h1>"Which house was that?"</h1>
      <p class="muted">
        "Streets get renamed and houses renumbered. Give an address and a rough date to find the building, or pick your own house on the map."
      </p>
    </header>
    <div class="part" role="search">
      <div class="fields">
        <label>
          "Address"
          <combobox.Combobox
            aria-label="Address"
            text={@written}
            options={@offered[..min(@offered.size, most_suggestions)]}
            no_options=""
            on.input={@written = value}
            on.pick={@written = value}
          >
            view row(option) { {option} }
          </combobox.Combobox>
        </label>
        <DateField label="When" value={edit @when} hint="Left blank, it means any year."/>
      </div>
      <p class="examples">
        <small>"Try"</small>
        for at, (place, date) in examples key at {
          <button class="small" on.click={(@written, @when) = (place, date)}>
            "{place}, {date}"
          </button>
        }
      </p>
    </div>
    if not @written.is_blank() and @span is some(span) and @found is some(found) {
      <Answer reading={@reading} span={span} found={found}/>
    }
  </Atlas>
}

view Answer(reading: Address, span: Span, found: Placement) {
  others = reasoning.at_other_times(records.index.places, reading, span)

  <section class="part slip" id="answer">
    <p role="status">
      <StatusBadge status={found.status}/>
      " " <span>{reasoning.verdict(records.index.places, reading, span)}</span>
    </p>
    <ul class="records">
      for id in found.buildings key id {
        <BuildingRow id={id}>
          <Condition reading={reading} span={span} building={id}/>
          <SourceCount building={id}/>
        </BuildingRow>
      }
    </ul>
  </section>
  if not others.is_empty() {
    <section class="part" id="others">
      <h2>"At other times, it meant"</h2>
      <ul class="records">
        for id in others key id {
          <BuildingRow id={id}><SourceCount building={id}/></BuildingRow>
        }
      </ul>
    </section>
  }
  <Holders reading={reading} span={span}/>
}

view SourceCount(building: BuildingId) {
  dossier = records.index.dossier(building)

  <p class="count">
    "{dossier.certain.size.with_noun("certain source", "certain sources")}, {dossier.possible.size} possible"
  </p>
}
