.audience { display: flex; flex-wrap: wrap; align-items: center; gap: 0.75rem; margin-block: 1rem; padding: 0.75rem 1rem }
.audience > * { margin-block: 0 }
h2 { font-size: 1rem }

ul { display: flex; flex: 1 1 12rem; flex-wrap: wrap; gap: 0.5rem; min-width: 0; padding: 0; list-style: none }
li { display: flex; align-items: center; min-height: 2rem; margin: 0; padding-inline: 0.8rem; border-radius: 1rem; background: var(--secondary); overflow-wrap: anywhere }
li:has(button) { padding-inline-end: 0.15rem; background: var(--selected); font-weight: 500 }
li button { flex: none; border-radius: 1rem }
