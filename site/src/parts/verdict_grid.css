.scroller { position: relative; overflow: auto; }

.grid { display: table; width: 100%; border-collapse: separate; border-spacing: 3px; }
.grid :is(th, td) { height: 2rem; padding: 0 0.75rem 0 0; border: 0; vertical-align: middle; }
.grid thead th { vertical-align: bottom; }
.grid tbody th { min-width: 13rem; color: var(--foreground); font-weight: 400; white-space: normal; }

/* In a large audit, the names stay in view while the cells scroll. */
@media screen and (width >= 44rem) {
  .scroller { max-height: 85vh; }
  .grid thead th, .grid tr > :first-child { position: sticky; background: var(--background); box-shadow: 0 0 0 3px var(--background); }
  .grid thead th { top: 0; z-index: 1; }
  .grid tr > :first-child { left: 0; }
  .grid thead tr > :first-child { z-index: 2; }
}

.grid .page { padding: 0 0 0.4rem; text-align: center; }

.page a {
  display: inline-block;
  max-height: 8.5rem;
  overflow: hidden;
  rotate: 180deg;
  text-overflow: ellipsis;
  white-space: nowrap;
  writing-mode: vertical-rl;
}

.grid a { color: inherit; text-decoration: none; }
.grid a:hover { text-decoration: underline; }

.grid .cell {
  width: 3rem;
  min-width: 1.75rem;
  padding: 0;
  border-radius: 4px;
  background: var(--verdict-soft);
  color: var(--verdict-ink);
  text-align: center;
}

.grid .cell[data-verdict="failed"] { background: var(--destructive-fill); color: var(--destructive-foreground); }
.cell :global(svg) { width: 0.9rem; height: 0.9rem; stroke-width: 3; }
