.timeline { position: relative; margin: 0; }
ul { position: relative; display: grid; gap: 0.5rem; margin: 0; padding: 0; list-style: none; }
li { margin: 0; }
p { display: flex; justify-content: space-between; align-items: baseline; gap: 1rem; }
small { white-space: nowrap; }
p > span::first-letter { text-transform: uppercase; }

.track { position: relative; height: 0.55rem; margin-top: 0.15rem; background: color-mix(in srgb, var(--map-ink) 8%, transparent); }
.bar { position: absolute; inset-block: 0; min-width: 2px; background: var(--sure); border-radius: 2px; }
.faint { color: var(--muted-foreground); }
.faint .bar { background: color-mix(in srgb, var(--map-ink) 35%, transparent); }
.asked { position: absolute; inset-block: 0 1.2rem; min-width: 3px; background: color-mix(in srgb, var(--maybe) 40%, transparent); }

.axis { position: relative; height: 1.2rem; margin-top: 0.5rem; overflow: hidden; border-top: 1px solid var(--border); font-size: 0.7rem; color: var(--muted-foreground); }
.axis span { position: absolute; padding-left: 0.2rem; border-left: 1px solid var(--muted-foreground); }
