.examples { display: flex; flex-wrap: wrap; align-items: center; gap: 0.35rem; }
#answer { --picture-size: 5rem; }
