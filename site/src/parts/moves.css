h3 { font-size: 1.2rem; }
.move { display: grid; grid-template-columns: auto 1fr; align-items: baseline; gap: 0.2rem 0.6rem; margin: 0.2rem 0 0; }
dt { font-size: 0.8rem; color: var(--muted-foreground); }
dd { margin: 0; }
dd:last-child { font-weight: 600; }
