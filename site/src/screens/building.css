.portrait { --picture-size: clamp(6rem, 10vw, 9rem); display: flex; align-items: center; gap: 1.25rem; }
.portrait > div { flex: 1; gap: 0.4rem; }
