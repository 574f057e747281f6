.steps {
  --stop: 1.75rem;
  display: grid;
  grid-template-columns: repeat(auto-fill, minmax(10.5rem, 1fr));
  gap: 1.25rem 0;
  margin: 0;
  padding: 0;
  list-style: none;
}

li { position: relative; display: grid; align-content: start; justify-items: start; margin: 0; padding-right: 1rem; }

li:not(:last-child)::before {
  position: absolute;
  inset: calc(var(--stop) / 2 - 1px) 0.4rem auto calc(var(--stop) + 0.4rem);
  height: 2px;
  background: var(--accent);
  content: "";
}

.stop {
  display: grid;
  place-items: center;
  width: var(--stop);
  height: var(--stop);
  margin-bottom: 0.4rem;
  border: 2px solid;
  border-radius: 50%;
  background: var(--verdict-soft);
  color: var(--verdict-ink);
}

.stop :global(svg) { width: 0.9rem; height: 0.9rem; stroke-width: 3; }
li > a { color: inherit; font-weight: 600; }
small { color: var(--muted-foreground); }
.outcome, .outcome a { color: var(--verdict-ink); }
.outcome a { display: inline-block; min-width: 1.5rem; text-align: center; }

@media screen and (width < 44rem) {
  .steps { grid-template-columns: 1fr; gap: 0; }
  li { padding: 0 0 1rem calc(var(--stop) + 0.75rem); }
  li:not(:last-child)::before { inset: calc(var(--stop) + 0.25rem) auto 0.25rem calc(var(--stop) / 2 - 1px); width: 2px; height: auto; }
  .stop { position: absolute; left: 0; }
}
