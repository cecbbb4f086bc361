// Runs of years as bars on one scale, so that overlaps and gaps can be seen at a glance.
import ../records
import ../rules/years { Span, Year, earliest }

pub data Bar { label: Text, span: Span, is_faint: Bool = false }

data Scale { from: Int, to: Int, step: Int } where from < to and step > 0

// The scale ends today, and begins at a round year before anything that has a date.
fn scale_for(spans: [Span], today: Year) -> Scale {
  dated = spans.flat_map(span => [span.first, span.last]).filter(year => year > earliest)
  oldest = min(dated.min() else today, today - 100) - 1
  step = if today - oldest > 300 { 100 } else { 50 }
  Scale { from: oldest - oldest.floor_mod(step), to: today + 1, step }
}

fn Scale.percent(self, year: Int) -> F64 {
  100.0 * F64(year.clamp(@from, @to) - @from) / F64(@to - @from)
}

// `asked` is a date to hold against the bars, which is drawn as a band across them all.
pub view Timeline(bars: [Bar], asked: Span? = none) {
  scale = scale_for(bars.map(bar => bar.span) + [asked else years.all_time], records.this_year)

  <figure class="timeline">
    if asked is some(span) { <Stretch class="asked" span={span} scale={scale}/> }
    <ul>
      for at, bar in bars key at {
        <li class.faint={bar.is_faint}>
          <p><span>"{bar.label} "</span><small>{bar.span.words()}</small></p>
          <div class="track"><Stretch class="bar" span={bar.span} scale={scale}/></div>
        </li>
      }
    </ul>
    <div class="axis" aria-hidden="true">
      for year in scale.from..scale.to by scale.step {
        <span style.left="{scale.percent(year)}%">"{year}"</span>
      }
    </div>
  </figure>
}

view Stretch(span: Span, scale: Scale, ...div) {
  left = scale.percent(span.first)
  <div style.left="{left}%" style.width="{scale.percent(span.last + 1) - left}%" ...></div>
}
