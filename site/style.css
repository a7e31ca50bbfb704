@import "stet/look";

/* The build works out the page's colors from this one. `stet doc PAGE-PARTS.look` has the other settings, and the classes. */
@palette { color: #0f766e }

:root {
  --color-short: light-dark(#dc2626, #f87171);
  --color-lost: light-dark(#e8a013, #fbbf24);
  --color-first: light-dark(#7c3aed, #b79cff);
  --color-replay: light-dark(#0d9488, #2dd4bf);
}

.sign-in { width: 100%; max-width: 24rem; margin-inline: auto }
.signed-out { visibility: hidden }
.sign-in-again { width: 26rem; border: 0; background: none; box-shadow: none }
.sign-in-again[open] { display: grid; gap: 1rem }
.sign-in-again > .row { order: -1 }
.sign-in-again::backdrop { background: var(--background) }

/* A chart that moves to the next sheet takes its heading along. */
h2 { break-after: avoid }

.form-column { max-width: 32rem }

/* A small label above a heading or a figure. */
.eyebrow {
  color: var(--muted-foreground);
  font-size: 0.75rem;
  font-weight: 600;
  letter-spacing: 0.07em;
  text-transform: uppercase;
}

/* Text that a person wrote, with their line breaks. */
.passage { max-width: 70ch; line-height: 1.6; white-space: pre-line; overflow-wrap: anywhere }

/* A title or a name may be one long word. */
hgroup, h1, .back-link, .summary, .twins, .class-menu, dialog { overflow-wrap: anywhere }

.back-link {
  display: inline-flex;
  align-items: center;
  gap: 0.35rem;
  width: fit-content;
  color: var(--muted-foreground);
  text-decoration: none;
}

.back-link:hover { color: var(--foreground) }
.back-link + header { margin-top: 0.5rem }

.scoring { display: flex; flex-wrap: wrap; gap: 0.5rem; padding: 0; list-style: none }
.scoring li { margin: 0; padding: 0.35rem 0.8rem; border-radius: 1rem; background: var(--secondary) }

.editor { max-width: none }

button.large { height: 2.75rem; padding-inline: 1.25rem; font-size: 1rem }
.is-short dd { color: var(--destructive) }
.is-lost dd { color: var(--warning) }
.field-log b { flex: none; width: 4.5rem }

/* What the trainee and the instructor have said about a run. */
.remarks { display: grid; grid-template-columns: repeat(auto-fit, minmax(min(100%, 19rem), 1fr)); gap: 1rem; margin-top: 1.5rem }
.remarks > .card { display: grid; align-content: start; gap: 0.6rem }
.remarks > .card > * { margin-block: 0 }
.remarks .feedback { border-color: var(--primary); background: var(--selected) }
.verdict { color: var(--primary-text); font-weight: 600 }
.explanation blockquote { margin-inline: 0; padding-inline: 0.9rem 0; border-inline-start: 3px solid var(--border); color: var(--foreground); font-size: 1.05rem }
.scores .final { border-top-color: var(--primary); box-shadow: 0 -2px var(--primary) }
.scores .final dd:first-of-type { color: var(--primary-text) }
.remarks textarea { width: 100% }

.tab-body > * + * { margin-top: 1rem }
.tab-body > section { margin-top: 2.5rem }
.tab-body > .table-tools { flex-wrap: nowrap; margin-top: 1.5rem }
.table-tools button { flex: none }
.standings .row-link { color: var(--primary-text); font-weight: 600 }
.regrets { --plot-height: 8rem }

/* On a phone, Short and Left stay in view, and the columns before them scroll if they have to. */
@media (max-width: 40rem) {
  .ledger { --left-width: 3.75rem }
  .ledger th, .ledger th * { font-size: 0.7rem }
  .ledger tr > :not(:first-child, :last-child) { padding-inline: 0.2rem }
  .ledger tr > :first-child { padding-inline-end: 0.3rem }
  .ledger tr > :nth-last-child(-n + 2) { position: sticky; z-index: 1; background: var(--background) }
  .ledger thead tr > :nth-last-child(-n + 2) { z-index: 4 }
  .ledger tr > :nth-last-child(2) { inset-inline-end: var(--left-width); border-inline-start: 1px solid var(--border) }
  .ledger tr > :last-child { inset-inline-end: 0; box-sizing: border-box; min-width: var(--left-width); padding-inline-start: 0 }
}

/* A list, beside the form that adds to it. */
.list-and-form { display: grid; grid-template-columns: minmax(0, 1fr) 20rem; gap: 1.5rem 3rem; align-items: start }
.list-and-form form { grid-area: 1 / 2 }
.list-and-form li { align-items: center; column-gap: 0.75rem }
.list-and-form .list { margin-top: 0; overflow-wrap: anywhere }

@media (max-width: 52rem) {
  .list-and-form { grid-template-columns: minmax(0, 1fr) }
  .list-and-form form { grid-area: auto }
}

.people li .alert { flex-basis: 100%; max-width: none; margin: 0 }
.classes a { color: var(--primary-text); font-weight: 600 }
.members td { overflow-wrap: anywhere }
.member, .gradebook .mark { display: grid; justify-items: start; gap: 0.15rem }
.member { width: max-content; max-width: 18rem; overflow-wrap: anywhere }
.gradebook .member { max-width: min(18rem, 40vw) }
.gradebook .mark { padding-block: 0.3rem; color: var(--primary-text); text-decoration: none; white-space: nowrap }
.gradebook .mark:hover { text-decoration: underline }
.paste textarea { min-height: 8rem; max-height: 20rem }
.paste .tally:empty { position: absolute }
