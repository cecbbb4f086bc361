.atlas { display: grid; grid-template-columns: minmax(0, 1fr); }
.pane { display: flex; flex-direction: column; gap: 1.5rem; padding: 1.5rem 1rem; }

@media screen and (width > 56rem) {
  .atlas { grid-template-columns: clamp(26rem, 36vw, 36rem) minmax(0, 1fr); height: calc(100dvh - var(--look-bars)); }
  .pane { position: relative; padding: 1.75rem; overflow-y: auto; border-inline-end: 1px solid var(--border); }
}
