.elevation { display: block; flex: none; width: var(--picture-size, 3.5rem); height: auto; }
.print { box-sizing: border-box; padding: calc(var(--picture-size, 3.5rem) / 20); background: #fff; filter: grayscale(1) sepia(0.5) contrast(0.92); box-shadow: 0 1px 3px #0005; rotate: -2deg; }

.building { stroke: #46382b; stroke-width: 1; stroke-linejoin: round; }
.course { stroke-opacity: 0.15; stroke-width: 0.6; }
.slate { fill: #737a84; }
.tile { fill: #8f4a38; }
.thatch { fill: #cfac66; }
.trim { fill: #fbf6e9; }
.door { fill: #35574c; }
.glass { fill: #4d5e68; }
.bars { stroke: #fbf6e9; stroke-width: 0.9; }
.beam { fill: none; stroke-width: 2; }
.awning { stroke: #8a3324; stroke-width: 8; stroke-dasharray: 6 6; }

.sky { fill: #c9ccc8; }
.foliage { fill: #98a08c; }
.roadway { fill: #a9a296; }
