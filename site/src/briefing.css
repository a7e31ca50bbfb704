.lead { margin-bottom: 1.5rem; font-size: 1.1rem }

.how-it-works {
  display: grid;
  grid-template-columns: repeat(auto-fit, minmax(15rem, 1fr));
  gap: 1rem;
  margin-block: 1.75rem;
  padding: 0;
}

.card { display: grid; align-content: start; gap: 0.5rem; margin: 0 }
.card > * { margin-block: 0 }
.card :global(svg) { width: 1.6rem; height: 1.6rem; color: var(--primary-text) }
.card p { color: var(--muted-foreground) }
