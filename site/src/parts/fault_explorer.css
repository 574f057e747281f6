.explorer {
  display: grid;
  grid-template-columns: 18rem minmax(0, 1fr);
  overflow: hidden;
  border: 1px solid var(--border);
  border-radius: calc(var(--radius) * 1.5);
  background: var(--card);
}

/* The diagram sets the height, and a longer list scrolls. */
ul {
  min-height: 27rem;
  margin: 0;
  padding: 0;
  overflow-y: auto;
  contain: size;
  border-right: 1px solid var(--border);
  background: var(--sidebar);
  list-style: none;
}

li { margin: 0; }
li + li { border-top: 1px solid var(--border); }

button {
  display: grid;
  justify-content: stretch;
  gap: 0.1rem;
  width: 100%;
  padding: 0.6rem 0.9rem;
  border-left: 3px solid transparent;
  border-radius: 0;
  outline-offset: -2px;
  line-height: 1.3;
  text-align: start;
}

button:hover { background: var(--secondary); }
button[aria-pressed="true"] { border-left-color: var(--primary-text); background: var(--card); font-weight: 600; }
small { color: var(--muted-foreground); font-weight: 400; }

.chosen { align-content: start; padding: 1.1rem 1.4rem; }

@media (width < 72rem) {
  .explorer { grid-template-columns: minmax(0, 1fr); }
  ul { min-height: 0; max-height: 13rem; contain: none; border-right: 0; border-bottom: 1px solid var(--border); }
}
