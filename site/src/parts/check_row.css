li {
  display: flex;
  flex-wrap: wrap;
  align-items: center;
  gap: 0.35rem 1rem;
  min-height: 3rem;
  margin: 0;
  padding-block: 0.45rem;
  border-top: 1px solid var(--border);
}

.about { display: grid; flex: 1 1 14rem; grid-template-columns: minmax(3.25rem, auto) minmax(0, 1fr); gap: 0.25rem; }
.controls { display: flex; flex-wrap: wrap; align-items: center; gap: 0.4rem; margin-left: auto; }
.fault-link { color: var(--destructive); }
