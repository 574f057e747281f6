.entry { display: grid; gap: 0.5rem; padding-top: 0.9rem; border-top: 1px solid var(--border); break-inside: avoid; }
.entry > * { margin: 0; }
h2 { break-after: avoid; }
h3 { margin: 0; font-size: 1.05rem; }
h3 a { color: inherit; text-decoration: none; }
h3 a:hover { text-decoration: underline; }

dl { display: grid; grid-template-columns: 6rem minmax(0, 1fr); align-items: baseline; gap: 0.15rem 0.75rem; }
dt { color: var(--muted-foreground); }
dd { margin: 0; }

.verdicts { padding: 0; columns: 20rem 2; column-gap: 3rem; list-style: none; }

.verdicts li {
  display: flex;
  align-items: center;
  justify-content: space-between;
  gap: 1rem;
  margin: 0;
  padding-block: 0.45rem;
  border-top: 1px solid var(--border);
  break-inside: avoid;
  overflow-wrap: anywhere;
}

@media print {
  .screen-only { display: none; }
}
