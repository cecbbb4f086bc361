h3 { font-size: 1.2rem; }
.lines { max-height: min(29rem, 100dvh - 22rem); min-height: 8rem; --row-background: var(--paper); }
.lines :global(th) { background: var(--paper); }
.wording { white-space: pre-wrap; overflow-wrap: anywhere; }
.standing { display: grid; justify-items: start; gap: 0.25rem; }
