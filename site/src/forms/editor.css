.halves { display: grid; gap: 1.5rem; }
.remove { margin-inline-end: auto; }

@media (width > 56rem) {
  .editor { width: min(72rem, 94vw); max-width: none; }
  .halves { grid-template-columns: minmax(0, 3fr) minmax(0, 2fr); }
  .wide-preview { grid-template-columns: minmax(0, 1fr) minmax(0, 2fr); }
  .halves > * { height: min(36rem, 100dvh - 15rem); overflow-y: auto; }
  .halves > div { padding: 3px; }
}
