.lead { font-size: 1.1rem; }
.visit { padding-bottom: 0.5rem; break-inside: avoid; }
h3 { display: flex; flex-wrap: wrap; align-items: center; gap: 0.6rem; margin: 0 0 0.25rem; font-size: 1.1rem; }
h3 a { color: inherit; }
h3 small { color: var(--muted-foreground); font-weight: 400; overflow-wrap: anywhere; }

.order {
  display: grid;
  place-items: center;
  width: 1.75rem;
  height: 1.75rem;
  border-radius: 50%;
  background: var(--primary);
  color: var(--primary-foreground);
  font-size: 0.875rem;
}
