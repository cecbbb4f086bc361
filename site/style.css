@import "stet/look";

@palette { color: #8a3324; gray: warm }

:root {
  --radius: 5px;
  --font-heading: "Iowan Old Style", "Palatino Linotype", Palatino, Georgia, "Liberation Serif", serif;
  --font-typed: "Courier Prime", "Courier New", "Liberation Mono", monospace;
  --background: light-dark(#fdfaf3, #1b1815);
  --secondary: light-dark(#efe7d6, #2e2823);
  --paper: light-dark(#f7efdc, #2b251d);
  --sure: light-dark(#2c6a58, #74c2a8);
  --maybe: #e9b13c;
  --map-paper: light-dark(#f3ead3, #211e18);
  --map-road: light-dark(#fdf8ea, #332d24);
  --map-roof: light-dark(#e6bfae, #5c3f36);
  --map-ink: light-dark(#46382b, #dccdb2);
}

h1, h2, h3, .brand { font-family: var(--font-heading); letter-spacing: 0; }
h1 { font-size: 2rem; line-height: 1.15; overflow-wrap: anywhere; }
h2 { font-size: 1.3rem; }
.brand { font-size: 1.2rem; }
h1, h2, h3, p { margin: 0; }
small { color: var(--muted-foreground); }

.eyebrow { font-size: 0.75rem; font-weight: 600; letter-spacing: 0.1em; text-transform: uppercase; color: var(--primary-text); }
.records { display: grid; gap: 0.9rem; margin: 0; padding: 0; list-style: none; }
.part { display: grid; gap: 0.75rem; grid-template-columns: minmax(0, 1fr); align-content: start; }
.records:empty { display: none; }
.slip { padding: 1rem; background: var(--paper); border: 1px solid var(--border); border-radius: var(--radius); }
.slip .badge { box-shadow: 0 0 0 1px color-mix(in srgb, currentColor 35%, transparent); }
.slip :is(p, dd) > span:not(:last-child) { margin-inline-end: 0.4em; }
.fields { display: grid; grid-template-columns: repeat(auto-fit, minmax(9rem, 1fr)); gap: 0.75rem; align-items: start; }

.shell > header { padding-inline: clamp(1rem, 2vw, 1.75rem); }
.pinned { position: sticky; top: 3.25rem; z-index: 5; } /* That's the height of the top bar. */
.tools { --gap: 0; flex-wrap: nowrap; }

/* A form's buttons are at its foot, so while one is open only the newest notice shows, at the top. */
dialog .toasts { --toasts-inset: 0.5rem 1rem auto auto; }
dialog .toast ~ .toast { display: none; }
