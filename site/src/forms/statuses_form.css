.csv-listing { display: grid; gap: 1rem; max-height: 50dvh; padding: 0.75rem; border: 1px solid var(--border); border-radius: var(--radius); overflow-y: auto; overflow-wrap: anywhere; }
.csv-listing :is(h3, ul) { margin: 0; }
.csv-listing ul { display: grid; gap: 0.75rem; padding: 0; list-style: none; }
