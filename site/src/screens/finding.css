.facts { display: flex; flex-wrap: wrap; gap: 0.75rem 2.5rem; }
.facts > div { display: grid; align-content: start; gap: 0.15rem; }
.facts dt { color: var(--muted-foreground); font-size: 0.8125rem; }
.facts dd { margin: 0; }

.history { padding: 0; list-style: none; }
.history:empty { display: none; }

.history li {
  position: relative;
  margin: 0 0 0 0.3rem;
  padding: 0 0 1rem 1.25rem;
  border-left: 2px solid var(--border);
}

.history li:last-child { padding-bottom: 0; border-color: transparent; }

.history li::before {
  position: absolute;
  top: 0.35rem;
  left: -7px;
  width: 12px;
  height: 12px;
  border-radius: 50%;
  background: var(--primary-text);
  content: "";
}

.history .fixed::before { background: var(--success-mark); }
.history .failing::before { background: var(--destructive-fill); }
.day { color: var(--muted-foreground); font-size: 0.8125rem; }
