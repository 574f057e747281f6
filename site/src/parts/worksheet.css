.outcomes { display: flex; padding: 2px; border: 1px solid var(--border); border-radius: var(--radius); background: var(--card); }

.outcomes label {
  position: relative;
  display: flex;
  align-items: center;
  gap: 0.25rem;
  padding: 0.2rem 0.55rem;
  border: 1px solid transparent;
  border-radius: calc(var(--radius) - 2px);
  color: var(--muted-foreground);
  font-size: 0.8125rem;
  font-weight: 500;
}

/* The real radio button lies unseen over its label, so that it keeps its keys and its role. */
.outcomes input { position: absolute; inset: 0; width: 100%; height: 100%; margin: 0; opacity: 0; cursor: pointer; }
.outcomes :global(svg) { width: 0.85rem; height: 0.85rem; stroke-width: 3; }
.outcomes label:hover { background: var(--secondary); }
.outcomes label:has(:checked) { border-color: currentColor; background: var(--verdict-soft); color: var(--verdict-ink); }
.outcomes label:has(:focus-visible) { outline: 2px solid var(--ring); outline-offset: 1px; }

@media (forced-colors: active) {
  .outcomes label:has(:checked) { text-decoration: underline; }
}
