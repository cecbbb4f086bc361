.tray { --picture-size: 6.5rem; display: grid; grid-template-columns: repeat(auto-fill, minmax(min(22rem, 100%), 1fr)); gap: 1rem; padding: 0; list-style: none; }
.tray > :global(li) { padding: 1rem; background: var(--card); border: 1px solid var(--border); border-radius: var(--radius); }
