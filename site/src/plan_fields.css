.part {
  display: grid;
  grid-template-columns: 17rem minmax(0, 1fr);
  gap: 1rem 3rem;
  align-items: start;
  padding-block: 1.5rem 0.5rem;
  border-top: 1px solid var(--border);
}

.part h2 { margin-bottom: 0.35rem }
.fields { display: grid; grid-template-columns: repeat(auto-fit, minmax(11rem, 1fr)); gap: 1rem }
.fields:has(> :global(:nth-child(6))) { grid-template-columns: repeat(auto-fit, minmax(max(9rem, 30%), 1fr)) }

.week-row { display: grid; grid-template-columns: 2.5rem 6rem minmax(0, 1fr); gap: 0.75rem; align-items: start }
.week-row + .week-row { margin-top: -0.5rem }
.week-row b { padding-top: 0.4rem }
.week-row input, textarea { width: 100% }
.week-row textarea { min-height: 0 }
.heading { color: var(--muted-foreground); font-size: 0.85rem }

@media (max-width: 52rem) { .part { grid-template-columns: minmax(0, 1fr) } }
