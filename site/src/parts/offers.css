#offers { display: flex; flex-direction: column; gap: 0.5rem; min-height: 11rem; }
h3 { font-size: 1.1rem; }
.offers { max-height: 24rem; min-height: 0; }
.badge { display: flex; width: fit-content; }

/* The two buttons do this box's job, and on a phone it would stand alone with no label. */
.offers :global(thead input) { display: none; }

@media (width < 40rem) {
  .offers :global(thead) { display: none; }
}
