.part { display: inline-flex; align-items: center; gap: 0.35rem; }
.part :global(svg) { flex: none; width: 0.9rem; height: 0.9rem; color: var(--verdict-ink); stroke-width: 3; }
