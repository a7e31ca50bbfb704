.comparison {
  --plot-height: 7.5rem;

  display: grid;
  grid-template-columns: repeat(auto-fit, minmax(min(100%, 19rem), 1fr));
  gap: 1.5rem 2rem;
  margin-top: 1.5rem;
}

h3 { display: flex; justify-content: space-between; gap: 1rem; margin-bottom: 0.4rem }
.caption { max-width: none }

/* A printed chart keeps its heading and its caption. */
.comparison > div { break-inside: avoid }
.caption { break-inside: avoid; break-after: avoid }
