.index-card { --picture-size: clamp(8rem, 13vw, 11rem); padding: 1.1rem 1.25rem 1.25rem; background: light-dark(#fff, #25211c); border: 1px solid var(--border); box-shadow: 0 2px 8px #46382b22; }
.index-card h1 { padding-bottom: 0.6rem; font-size: 1.7rem; border-bottom: 3px double var(--primary); }
.body { display: flex; align-items: center; gap: 1.25rem; }
dl { display: block; min-width: 0; margin: 0; }
dt { font-size: 0.8rem; color: var(--muted-foreground); }
dd { margin: 0; font-size: 1.15rem; }
dd + dt { margin-top: 0.6rem; }
.note { font: italic 1.05rem var(--font-heading); }

#whereabouts { --picture-size: 6rem; outline: none; }
#whereabouts .row { --gap: 0.5rem 1rem; }
