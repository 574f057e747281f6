.first-steps {
  display: grid;
  grid-template-columns: repeat(auto-fit, minmax(13rem, 1fr));
  gap: 1rem;
  padding: 0;
  counter-reset: step;
  list-style: none;
}

li { display: grid; justify-items: start; gap: 0.4rem; margin: 0; counter-increment: step; }
li::before { color: var(--primary-text); font: 700 2rem / 1 var(--font-heading); content: counter(step); }
li a { font-weight: 600; }

.example { max-width: none; margin-bottom: 1.25rem; }
