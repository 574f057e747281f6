.spread {
  --ink: var(--destructive);
  --soft: var(--destructive-soft);
  --title-height: 1.75rem;
  display: flex;
}

.spread.fixed { --ink: var(--success); --soft: var(--success-soft); }

.column { display: flex; flex: 0 1 auto; flex-direction: column; min-width: 6rem; max-width: 13rem; }

.title {
  height: var(--title-height);
  margin: 0;
  color: var(--muted-foreground);
  font-size: 0.8125rem;
  white-space: nowrap;
}

ul { display: grid; flex: 1; grid-auto-rows: 1fr; margin: 0; padding: 0; list-style: none; }
li { display: grid; align-items: center; min-width: 0; margin: 0; padding-block: 4px; }

.node {
  padding: 0.4rem 0.7rem;
  border: 1px solid color-mix(in oklab, var(--ink) 45%, transparent);
  border-radius: var(--radius);
  background: var(--soft);
  color: var(--foreground);
  font-size: 0.875rem;
  line-height: 1.3;
  overflow-wrap: anywhere;
  text-decoration: none;
}

.node[href]:hover { border-color: var(--ink); text-decoration: underline; }
.node small { display: block; color: var(--muted-foreground); }
.node.origin { padding-block: 0.75rem; background: var(--ink); color: var(--background); font-weight: 600; }
.node.spared { border: 1px dashed var(--input); background: none; }

.wires { position: relative; flex: 1 0 1.75rem; max-width: 12rem; margin-top: var(--title-height); }
svg { position: absolute; width: 100%; height: 100%; overflow: visible; }
path { fill: none; stroke: var(--ink); stroke-width: 1.5; opacity: 0.6; vector-effect: non-scaling-stroke; }
path.spared { stroke: var(--input); stroke-dasharray: 4 4; opacity: 1; }

@media screen and (width < 44rem) {
  .spread { flex-direction: column; gap: 0.75rem; }
  .wires { display: none; }
  .column { max-width: none; }
  ul { display: flex; flex-wrap: wrap; align-items: start; gap: 0 0.5rem; }
  .node small { display: inline; }
}
