.outcome { display: grid; gap: 0.5rem }
.outcome .stats { grid-template-columns: repeat(6, 1fr) }

.desk { display: grid; grid-template-columns: minmax(0, 2.1fr) repeat(2, minmax(0, 1fr)); gap: 1rem; margin-top: 1.25rem }
.card { display: flex; flex-direction: column; gap: 0.75rem }
.card > *, .report > *, .outcome > * { margin-block: 0 }
h2, .report .eyebrow { display: flex; align-items: center; gap: 0.45rem }

.order { border-color: var(--primary) }
.order h2 { font-size: 1.35rem }
.report { display: grid; align-content: start; gap: 0.25rem; min-height: 6rem; padding: 0.75rem 1rem; border-radius: var(--radius); background: var(--selected) }
.report .eyebrow { color: var(--primary-text) }
.report .passage { font-size: 1.05rem }

form { gap: 0.5rem }
.order-row { display: flex; flex-wrap: wrap; align-items: start; gap: 0.75rem }
.order-row > div { flex: 1 1 5rem }
.order-row input { width: 100%; height: 2.75rem; font-size: 1.2rem }

.stock { font-size: 2rem; line-height: 1 }

/* The shelves fill from the bottom. */
.shelves { display: flex; flex-wrap: wrap-reverse; gap: 4px; margin-top: auto; print-color-adjust: exact; break-inside: avoid }
.shelves span { width: calc((100% - 28px) / 8); aspect-ratio: 1.15; border-radius: 3px; background: var(--secondary); transition: background 0.4s }
.shelves .filled { background: linear-gradient(90deg, transparent 42%, #fff5 42% 58%, transparent 58%) var(--color-replay) }

@media (forced-colors: active) {
  .shelves span { border: 1px solid }
  .shelves .filled { background: CanvasText }
}

@media (max-width: 52rem) {
  .outcome .stats { grid-template-columns: repeat(3, 1fr) }
  .outcome :global(dd) { font-size: 1.25rem }
  .desk { grid-template-columns: repeat(2, minmax(0, 1fr)) }
  .order { grid-column: 1 / -1; order: 1 }
  .road li { flex-wrap: wrap; row-gap: 0 }
}
