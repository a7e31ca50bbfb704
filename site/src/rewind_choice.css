form { max-width: none }
.tiles { display: grid; grid-template-columns: repeat(auto-fit, minmax(5.9rem, 1fr)); gap: 0.4rem }

.tile {
  position: relative;
  display: grid;
  grid-template-columns: 1fr;
  gap: 0.1rem;
  padding: 0.6rem 0.25rem;
  border: 1px solid var(--input);
  border-radius: var(--radius);
  text-align: center;
  cursor: pointer;
}

.tile input { position: absolute; inset: 0; width: 100%; height: 100%; margin: 0; opacity: 0; cursor: pointer }
.tile span { color: var(--muted-foreground); font-size: 0.8rem }
.tile .price { color: var(--primary-text); font-weight: 600 }
.tile:hover { background: var(--selected) }
.tile:has(:focus-visible) { outline: 2px solid var(--ring); outline-offset: 2px }
.tile:has(:checked) { border-color: var(--primary); background: var(--primary); print-color-adjust: exact }
.tile:has(:checked) > * { color: var(--primary-foreground) }
.keep { border-style: dashed }

@media (forced-colors: active) {
  .tile:has(:checked) { --primary: Highlight; --primary-foreground: HighlightText; --ring: CanvasText; forced-color-adjust: none }
}

.consequence { max-width: none; font-weight: 500 }
