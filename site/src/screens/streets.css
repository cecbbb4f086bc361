h2 { font-size: 1.5rem; }
ul, ol { margin: 0; padding: 0; list-style: none; }
li { margin: 0; }

.frontage { --picture-size: 3.9rem; display: flex; flex-wrap: wrap; gap: 0.5rem 0; }
.frontage a { display: block; font-size: 0.8rem; color: inherit; text-align: center; text-decoration: none; transition: translate 0.15s; }
.frontage a:hover { translate: 0 -3px; }
.gone :global(svg) { opacity: 0.35; }

.chronicle { display: grid; gap: 0.5rem; }
.chronicle:empty { display: none; }
.chronicle li { display: grid; grid-template-columns: 4.5rem minmax(0, 44rem) auto; justify-content: start; align-items: baseline; gap: 0.75rem; }
.chronicle strong { font: 600 1.05rem var(--font-heading); color: var(--primary-text); }
