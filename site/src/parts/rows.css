.written { font-family: var(--font-typed); white-space: pre-wrap; overflow-wrap: anywhere; quotes: none; color: var(--foreground); background: var(--paper); padding: 0.05em 0.25em; }
.borrowed { font-size: 0.8rem; font-style: italic; color: var(--muted-foreground); }
.borrowed q { font: 0.875rem var(--font-typed); white-space: pre-wrap; overflow-wrap: anywhere; quotes: none; text-decoration: underline dotted; text-underline-offset: 0.25em; }

.record { display: flex; align-items: flex-start; gap: 0.9rem; margin: 0; }
.record > div { display: grid; flex: 1; gap: 0.15rem; justify-items: start; min-width: 0; }
.title { font: 600 1.1rem/1.25 var(--font-heading); color: var(--foreground); text-decoration: underline 1px var(--border); overflow-wrap: anywhere; }
.title:hover { color: var(--primary-text); text-decoration-color: currentColor; }
.citation { color: var(--muted-foreground); }
.document { display: grid; flex: none; place-items: center; width: var(--picture-size, 3.5rem); aspect-ratio: 1; font-size: 1.3rem; color: var(--muted-foreground); background: var(--paper); border-radius: var(--radius); }
