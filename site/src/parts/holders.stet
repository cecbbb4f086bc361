// Shows how an address has passed from one building to another.
import ../records
import ../rules/address { Address }
import ../rules/lookup
import ../rules/naming
import ../rules/reasoning
import ../rules/town { BuildingId }
import ../rules/years { Span }
import ./timeline { Bar, Timeline }

pub view Holders(reading: Address, span: Span) {
  places = records.index.places
  listings = reasoning.holders(places, reading)
  is_whole_street = lookup.has_street(places, reading) and lookup.is_street_only(places, reading)

  if listings.is_empty() or is_whole_street { return }

  bars = listings.map(it => Bar {
    label: if lookup.has_numbered_street(places, reading) {
      naming.mention(places, it.building)
    } else {
      naming.address(it)
    },
    span: it.years,
    is_faint: not it.years.overlaps(span),
  })

  <section class="part">
    <h2>"What this address has meant"</h2>
    <Timeline bars={bars} asked={if span == years.all_time { none } else { span }}/>
  </section>
}

// Says which years would make the address mean this building, unless all of the span would.
pub view Condition(reading: Address, span: Span, building: BuildingId) {
  runs = reasoning.years_meaning(records.index.places, reading, span, building)

  if runs.is_empty() or runs == [span] { return }
  <p class="condition">"Fits {runs.map(run => run.words()).join(" and ")}"</p>
}
