.town-map { display: grid; grid-template: auto minmax(0, 1fr) auto / minmax(0, 1fr); min-height: 0; background: var(--map-paper); }

.year-bar { display: flex; align-items: center; gap: 1rem; padding: 0.6rem 1.25rem; border-bottom: 1px solid var(--border); }
.year-bar p { margin: 0; font: italic 1.05rem var(--font-heading); white-space: nowrap; }
.year-bar strong { display: inline-block; width: 4.2ch; font-size: 1.7rem; font-style: normal; }
.year-bar input { flex: 1; min-width: 0; }

.sheet { position: relative; min-height: 0; }

.sheet svg { overflow: visible; }

.road-edge { stroke: var(--map-ink); stroke-width: 33; stroke-linecap: round; }
.road { stroke: var(--map-road); stroke-width: 30; stroke-linecap: round; }
.footpath { stroke: var(--map-ink); stroke-width: 1.5; stroke-dasharray: 6 6; opacity: 0.4; }
.street-name { fill: var(--map-ink); font: 600 13px var(--font-heading); letter-spacing: 2px; text-anchor: middle; dominant-baseline: central; text-transform: uppercase; }
.street-name.long { font-size: 12px; letter-spacing: 0; text-transform: none; }

.footprint { --fill: var(--map-roof); --ink: var(--map-ink); text-decoration: none; }
.footprint rect { fill: var(--fill); stroke: var(--map-ink); stroke-width: 1.2; transition: fill 0.2s; }
.footprint text { fill: var(--ink); font: 600 14px var(--font-sans); text-anchor: middle; dominant-baseline: central; }
.footprint:hover rect, .footprint:focus-visible rect { stroke-width: 3; }
.footprint.doubtful rect { stroke-dasharray: 5 3; }
.footprint.absent rect { fill-opacity: 0.35; stroke-dasharray: 1 4; stroke-linecap: round; stroke-width: 2; }
.footprint.sure, .swatch.sure { --fill: var(--sure); --ink: var(--background); }
.footprint.maybe, .swatch.maybe { --fill: var(--maybe); --ink: #2b2118; }

.legend { display: flex; flex-wrap: wrap; gap: 0.25rem 1.25rem; margin: 0; padding: 0.5rem 1.25rem; list-style: none; font-size: 0.8rem; color: var(--muted-foreground); border-top: 1px solid var(--border); }
.legend li { display: flex; align-items: center; gap: 0.4rem; margin: 0; }
.swatch { --fill: var(--map-roof); width: 1rem; height: 0.8rem; background: var(--fill); border: 1px solid var(--map-ink); }
.swatch.doubtful { border-style: dashed; }
.swatch.absent { background: none; border-style: dotted; }

@media (max-width: 56rem) {
  .sheet { aspect-ratio: 1000 / 720; }
}
