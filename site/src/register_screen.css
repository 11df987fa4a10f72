.stats { grid-template-columns: repeat(3, 1fr); margin-bottom: 1.75rem }
.ranking { display: grid; gap: 0.75rem; padding: 0; list-style: none; counter-reset: rank }

li {
  position: relative;
  display: grid;
  grid-template-columns: 1.75rem minmax(0, 1.1fr) minmax(0, 1.5fr) minmax(0, 1.2fr);
  align-items: center;
  gap: 0.75rem 1.25rem;
  margin: 0;
  padding: 1rem 1.25rem;
  border: 1px solid var(--border);
  border-radius: var(--radius);
  background: var(--card);
  counter-increment: rank;
}
li:hover { border-color: var(--primary) }
li::before { content: counter(rank); color: var(--muted-foreground); font: 1.5rem var(--font-heading) }

/* The link covers its whole row. */
h2 a { color: inherit; text-decoration: none }
h2 a::after { content: ""; position: absolute; inset: 0 }

.exposure strong { font-size: 1.35rem }
.track { height: 0.5rem; margin-top: 0.25rem; border-radius: 1rem; background: var(--muted) }
.bar { height: 100%; border-radius: inherit; background: var(--marker) }
.next-step { display: grid; justify-items: end; gap: 0.35rem }

@media (max-width: 52rem) {
  li { grid-template-columns: 1.75rem minmax(0, 1fr); column-gap: 0.5rem }
  .exposure, .next-step { grid-column: 2 }
  .next-step { justify-items: start }
}
