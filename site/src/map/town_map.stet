// The town as it stood in a chosen year, with the names and the numbers of the day.
import extra/zoomable { Zoom, Zoomable }
import ../records
import ../rules/naming
import ../rules/plan { Plot, Way, plot_width }
import ../rules/town { Building, BuildingId, Street }
import ../rules/years { Span, Year }
import ./scenery

const first_year = 1800

var year: Year = 1900
var zoom = Zoom()

pub fn turn_to(wanted: Year) { @year = max(first_year, min(wanted, records.this_year)) }

pub fn keep_within(span: Span) { turn_to(max(span.first, min(@year, span.last))) }

// The buildings in `sure` and `maybe` are picked out, even in a year when they weren't standing.
pub view TownMap(sure: [BuildingId], maybe: [BuildingId]) {
  <section class="town-map" aria-label="Map">
    <div class="year-bar">
      <p>"Larkholt in " <strong>"{@year}"</strong></p>
      <input
        type="range"
        aria-label="Year on the map"
        min={first_year}
        max={records.this_year}
        value={edit @year}
      />
      <button class="small" on.click={turn_to(records.this_year)}>"Today"</button>
    </div>
    <div class="sheet">
      <Zoomable label="Map of Larkholt" zoom={edit @zoom} most={4.0} fills={true}>
        <svg viewBox="0 0 1000 720" width="1000" height="720">
          <scenery.Land/>
          <Roads/>
          <scenery.Landmarks year={@year}/>
          for id, building in records.town.buildings key id {
            <Footprint id={id} building={building} is_sure={sure.has(id)} is_maybe={maybe.has(id)}/>
          }
        </svg>
      </Zoomable>
    </div>
    <ul class="legend" aria-label="Key to the map">
      <li><span class="swatch sure"></span>"This building"</li>
      <li><span class="swatch maybe"></span>"Could be this"</li>
      <li><span class="swatch doubtful"></span>"Perhaps standing"</li>
      <li><span class="swatch absent"></span>"Not standing in {@year}"</li>
    </ul>
  </section>
}

fn along(way: Way) -> Text { "translate({way.x} {way.y}) rotate({way.bearing})" }

// All the edges are drawn before any surface, so that the roads run together at their junctions.
view Roads() {
  live ways = records.town.streets.filter_map((_, street) => street.way)

  for way in Way.all {
    <line
      class={if @ways.has(way) { "road-edge" } else { "footpath" }}
      x2={way.length}
      transform={along(way)}
    />
  }
  for way in Way.all if @ways.has(way) {
    <line class="road" x2={way.length} transform={along(way)}/>
  }
  for id, street in records.town.streets key id { <StreetName street={street}/> }
}

view StreetName(street: Street) {
  way = street.way else return
  name = naming.street_in(street, @year)

  <text
    class="street-name"
    class.long={name.size * 13 > way.length}
    x={way.setback + way.pairs * plot_width / 2}
    transform={along(way)}
  >
    {name}
  </text>
}

// The distance from the middle of a road to the middle of a plot.
fn offset(plot: Plot) -> Int {
  if plot % 2 == 0 { -37 } else { 37 }
}

view Footprint(id: BuildingId, building: Building, is_sure: Bool, is_maybe: Bool) {
  way = records.town.streets.get(building.street)?.way else return
  plot = building.plot else return
  is_standing = building.life()?.has(@year) else false

  if not way.has_plot(plot) or not (is_standing or is_sure or is_maybe) { return }

  x = way.setback + Int(plot) / 2 * plot_width + plot_width / 2

  // One that isn't standing goes behind its plot, where it hides no other.
  y = offset(plot) * (if is_standing { 1 } else { 2 })
  title = naming.title(records.index.places, id)

  <g transform="{along(way)} translate({x} {y})">
    <a
      class="footprint"
      class.sure={is_sure}
      class.maybe={is_maybe}
      class.doubtful={is_standing and not building.stood_throughout(years.only(@year))}
      class.absent={not is_standing}
      href="/buildings/{Int(id)}"
      aria-label="{title} on the map"
      data-tip={title}
    >
      <rect x="-21" y="-17" width="42" height="34" rx="1.5"/>
      <text transform="rotate({-way.bearing})">
        {naming.number_in(records.index.places, id, @year)}
      </text>
    </a>
  </g>
}
