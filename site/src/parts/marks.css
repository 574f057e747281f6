.verdict {
  display: inline-flex;
  align-items: center;
  gap: 0.3em;
  padding: 0.1em 0.6em 0.1em 0.45em;
  border-radius: 1em;
  background: var(--verdict-soft);
  color: var(--verdict-ink);
  font: 600 0.8125rem / 1.5 var(--font-sans);
  letter-spacing: 0;
  white-space: nowrap;
}

.verdict :global(svg) { width: 1em; height: 1em; stroke-width: 3; }

.tally { display: flex; gap: 2px; min-width: 6rem; height: 0.5rem; }
.tally > span { border-radius: 2px; background: var(--verdict-fill); }

.severity, .pips { display: inline-flex; align-items: center; gap: 0.4em; white-space: nowrap; }
.pips { gap: 2px; }
.pips i { width: 3px; height: 0.8em; border-radius: 1px; background: var(--accent); }
.pips .lit { background: var(--foreground); }
