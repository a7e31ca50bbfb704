.cards {
  display: grid;
  grid-template-columns: repeat(auto-fill, minmax(min(100%, 19rem), 1fr));
  gap: 1rem;
  padding: 0;
  list-style: none;
}

.card { position: relative; display: flex; flex-direction: column; gap: 0.5rem; margin: 0 }
.card > * { margin-block: 0 }
.card:hover { border-color: var(--primary) }
.card > :global(.badge) { align-self: start }
.card h2 { font-size: 1.15rem; overflow-wrap: anywhere }
.card h2 a { color: inherit; text-decoration: none }

/* The title's link covers the whole card. */
.card h2 a::after { content: ""; position: absolute; inset: 0 }

.summary { color: var(--primary-text); font-weight: 500 }

.excerpt {
  display: -webkit-box;
  overflow: hidden;
  color: var(--muted-foreground);
  -webkit-box-orient: vertical;
  -webkit-line-clamp: 3;
}

.card footer {
  display: flex;
  justify-content: space-between;
  gap: 1rem;
  margin-top: auto;
  padding-top: 0.75rem;
}
