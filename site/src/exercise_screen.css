.steps { display: flex; align-items: center; margin: 0; padding: 0; color: var(--muted-foreground); list-style: none }
.steps li { position: relative; margin: 0; padding: 0.25rem 0.7rem; border-radius: 1rem; white-space: nowrap }
.steps li + li { margin-left: 0.9rem }
.steps li + li::before { content: "›"; position: absolute; left: -0.65rem; color: var(--muted-foreground) }
.steps [aria-current] { color: var(--primary-foreground); background: var(--primary); font-weight: 600 }
