.steps { display: flex; align-items: center; margin: 0; padding: 0; color: var(--muted-foreground); list-style: none }
.steps li { position: relative; margin: 0; padding: 0.25rem 0.7rem; border-radius: 1rem; white-space: nowrap }
.steps li + li { margin-left: 1.1rem }
.steps li + li::before { content: "›"; position: absolute; left: -0.7rem; color: var(--muted-foreground); font-weight: 400 }
.steps [aria-current] { color: var(--primary-foreground); background: var(--primary); font-weight: 600; print-color-adjust: exact }

@media (forced-colors: active) { .steps [aria-current] { outline: 1px solid } }
