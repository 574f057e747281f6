.scroller { position: relative; overflow-x: auto; }

.grid { display: table; width: 100%; border-collapse: separate; border-spacing: 3px; }
.grid :is(th, td) { height: 2rem; padding: 0 0.75rem 0 0; border: 0; vertical-align: middle; }
.grid thead th { vertical-align: bottom; }
.grid tbody th { min-width: 13rem; color: var(--foreground); font-weight: 400; white-space: normal; }

.grid .page { padding: 0 0 0.4rem; text-align: center; }

.page a {
  display: inline-block;
  max-height: 8.5rem;
  overflow: hidden;
  rotate: 180deg;
  text-overflow: ellipsis;
  white-space: nowrap;
  writing-mode: vertical-rl;
}

.grid a { color: inherit; text-decoration: none; }
.grid a:hover { text-decoration: underline; }

.grid .cell {
  width: 3rem;
  min-width: 1.75rem;
  padding: 0;
  border-radius: 4px;
  background: var(--verdict-soft);
  color: var(--verdict-ink);
  text-align: center;
}

.grid .cell[data-verdict="failed"] { background: var(--destructive-fill); color: var(--destructive-foreground); }
.cell :global(svg) { width: 0.9rem; height: 0.9rem; stroke-width: 3; }
