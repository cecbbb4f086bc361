.renaming { display: grid; grid-template-columns: minmax(0, 1fr) minmax(0, 1fr) auto; align-items: start; gap: 0.75rem; }
.renaming button { margin-top: 1.6rem; }
