// Asks which building a source is really about, and why, and which others go with it.
import extra/data_table
import widgets/dialog
import ../parts/offers { Offers }
import ../records
import ../rules/fitting { Mark }
import ../rules/naming
import ../rules/placement
import ../rules/source { Source, SourceId }
import ../rules/town { BuildingId }
import ./decision_draft { DecisionDraft }
import ./leaving

pub view DecisionForm(id: SourceId, item: Source, proposed: BuildingId?, on.close) {
  var seen = records.archive
  var chosen: Int? = proposed.map(it => Int(it))
  var typed: Text? = none
  var ever_offered = Set<Int>()
  live span = item.details.date.span
  live offered = offers.along_with(id)
  live table = data_table.table(
    @offered,
    offer => "{offer.id}",
    offers.columns,
    is_paged: false,
    selectable: true,
  )
  live ticked = @table.selected_rows().map(offer => SourceId(offer.id))
  live choice = @chosen.map(it => BuildingId(it))
  live marks = offers.marks_under(@choice)

  // The ticked sources that have each mark.
  live marked = Map.of(Mark.all, mark => (mark, @ticked.filter(other => @marks.get(other) == mark)))
  live gone = @ever_offered.size - @offered.count(offer => @ever_offered.has(offer.id))

  // Until someone types, the field has the reason that's recorded for the chosen building.
  live recorded: Text = if item.decision is some(made) and Int(made.building) == @chosen {
    made.reason
  } else {
    ""
  }

  live reason = @typed else @recorded
  live is_changed = (@reason != @recorded and not @reason.is_blank()) or not @ticked.is_empty()

  task guard_typing {
    run while @is_changed

    await leaving.guard()
  }

  // A source that stops being offered loses its tick, which shouldn't go unnoticed.
  task remember_offers {
    restart on @offered

    for offer in @offered { @ever_offered.add(offer.id) }
  }

  // The table unticks many rows at once only if they're all that it shows. One at a time is slow.
  fn untick(mark: Mark) {
    var positions = List<Size>()
    for at, offer in @offered {
      if @marks.get(SourceId(offer.id)) == mark { positions.push(at) }
    }

    @table.set_shown(positions)
    @table.select_page(false)
    @table.set_shown(none)
  }

  action leave() {
    skip if running

    if await leaving.may_close(@is_changed) { await on.close() }
  }

  action save() {
    skip if running

    building = @choice else return
    places = copy records.index.places
    draft = DecisionDraft {
      opened: id,
      ticked: @ticked,
      building,
      reason: @reason.trim(),
      marked: Set.of(@marked[:misfit]),
    }

    change = draft.finish(records.archive, places)
    count = if @ticked.is_empty() {
      ""
    } else {
      " {(1 + @ticked.size).with_noun("source", "sources")}"
    }

    notice = "Filed{count} under {naming.mention(places, building)}."
    if await records.apply_form(change, @seen, notice) { await on.close() }
  }

  <dialog.AlertDialog class="deciding" aria-label="Decide" on.close={leave()}>
    <form on.submit={save()}>
      <h2>"Where does “{item.details.title}” belong?"</h2>
      <label>
        "Building"
        <select aria-label="Building" value={edit @chosen}>
          <option value="">"Choose a building"</option>
          for street_id, street in records.town.streets key street_id {
            <optgroup label={naming.street_today(street)}>
              for building in records.town.buildings_on(street_id) key building {
                if not placement.could_be_built(records.town, building, @span) { continue }
                <option value="{Int(building)}">
                  {naming.title(records.index.places, building)}
                </option>
              }
            </optgroup>
          }
        </select>
        <small>
          "These are today’s addresses. Buildings that weren’t yet built aren’t offered."
        </small>
      </label>
      <label>
        "How do you know?"
        <input
          autofocus={proposed is not none}
          placeholder="For whoever looks at this next"
          value={@reason}
          on.input={@typed = value}
        />
      </label>
      if not @offered.is_empty() { <Offers table={@table} marks={@marks}/> }
      for mark in Mark.all {
        <Warning mark={mark} count={@marked[mark].size} on.leave_out={untick(mark)}/>
      }
      if @gone > 0 {
        <p class="alert" role="status">
          "After a change in another tab, {@gone.with_noun("source is", "sources are")} no longer offered here, and won’t be filed."
        </p>
      }
      <footer>
        <button type="button" on.click={leave()}>"Cancel"</button>
        <button class="primary" disabled={@chosen is none or not @marked[:too_early].is_empty()}>
          "Record the decision"
        </button>
      </footer>
    </form>
  </dialog.AlertDialog>
}

// Says how many of the ticked sources have a mark, if any do.
view Warning(mark: Mark, count: Int, on.leave_out) {
  if count == 0 { return }

  (sentence, button) = match mark {
    :too_early => (
      "{count.with_noun("ticked source is", "ticked sources are")} from before this building was built.",
      "Leave out what’s too early",
    )
    :misfit => (
      "{count.with_noun("ticked source doesn’t", "ticked sources don’t")} fit this building.",
      "Leave out what doesn’t fit",
    )
  }

  <p class="alert warning" role="status">
    <span>
      "{sentence} " <button type="button" class="link" on.click={on.leave_out()}>{button}</button>
    </span>
  </p>
}
