.shelf { display: grid; grid-template-columns: repeat(auto-fill, minmax(min(16rem, 100%), 1fr)); gap: 0.75rem; margin: 0; padding: 0; list-style: none; }
.shelf li { display: grid; align-content: start; justify-items: start; margin: 0; padding-block: 0.6rem; overflow-wrap: anywhere; }
.shelf a { font: 600 1.1rem var(--font-heading); }
