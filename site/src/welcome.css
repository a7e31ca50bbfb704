.welcome { display: grid; grid-template-columns: 1fr 1fr; min-height: 100dvh; max-width: none; padding: 0 }
.welcome > div { display: grid; align-content: center; gap: 1.25rem; padding: clamp(1.5rem, 6vw, 5rem) }
.welcome .muted { text-align: center }

.pitch { color: #f0fdfa; background: linear-gradient(160deg, #0f5f5a, #0b2f36) }
.pitch .eyebrow { color: #99f6e4 }
.headline { font-size: clamp(2rem, 4.5vw, 3.5rem); font-weight: 700; line-height: 1.05; letter-spacing: -0.02em }
ol { display: grid; gap: 1rem; margin: 0.75rem 0 0; padding: 0; font-size: 1.1rem }
li { display: flex; gap: 0.9rem; align-items: center }
li :global(svg) { flex: none; width: 1.5rem; height: 1.5rem; color: #5eead4 }

@media (max-width: 48rem) { .welcome { grid-template-columns: 1fr } }
