.field { fill: light-dark(#e7e7c6, #2a2e21); stroke: light-dark(#b3b78a, #474e35); stroke-width: 2; stroke-dasharray: 1 6; stroke-linecap: round; }
.river { fill: none; stroke: light-dark(#b4d0d0, #2b4449); stroke-width: 34; }
.tree { fill: light-dark(#b9c795, #3a482e); stroke: light-dark(#8c9f6a, #55663f); }
.landmark { fill: light-dark(#6a5c4c, #a3967f); }
.bridge { fill: var(--map-road); stroke: var(--map-ink); stroke-width: 2; stroke-dasharray: 52 32; }
.rail { fill: none; stroke: var(--map-ink); stroke-width: 6; }
.sleepers { fill: none; stroke: var(--map-paper); stroke-width: 3.5; stroke-dasharray: 14 14; }

text { font: italic 15px var(--font-heading); text-anchor: middle; }
.place-name { fill: var(--map-ink); }
.water-name { fill: light-dark(#35605f, #9cc3c6); letter-spacing: 3px; }
